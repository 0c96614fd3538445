fn refusal(text: Str, count: Size) -> Text {
  _ = parse(text, count) catch e { return e.message }
  "accepted"
}

test "a group numbers its names" {
  expect parse("year, 2(temp, flag),note", 6)
    == ["year", "temp_1", "flag_1", "temp_2", "flag_2", "note"]
  expect parse("8784(hour)", 8784).last() == "hour_8784"
  expect parse("höhe,1(co2)", 2) == ["höhe", "co2_1"]
}

test "each value needs one name of its own" {
  expect refusal("a,b", 3) == "the record has 3 values, and only 2 got a name"
  expect refusal(each("a,b", "999999999999(a)"), 1)
    == "there are more names than the record's 1 value"
  expect refusal("a_2,2(a)", 3) == "a_2 is there twice"
  expect refusal(each("a,", "2()"), 2) == "a name is empty"
  expect refusal(each("2(a", "a)", "(a)", "0(a)", "2(2(a))", "2(a)b"), 2)
    == "a group has to look like 12(temp,flag)"
}
