test "every byte survives Latin-1" (bytes: List<u8>) {
  expect Encoding.latin1.decode(bytes) is some(text) and Encoding.latin1.encode(text) == bytes
}
