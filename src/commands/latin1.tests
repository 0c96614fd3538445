// Tests of records in Latin-1.
import server/scenarios { CommandResult, run_command, write_file }
import /src/main { refused, with_tool }

test "Latin-1 text takes one column for each character" with scenarios {
  with_tool(() => {
    write_file("in", concat(["Z", [0xfc], "rich1"]))
    options = "'(A6,I1)' --no-header --encoding latin1"
    expect run_command("read {options} in") == CommandResult { stdout: "Zürich,1\n" }
    expect run_command("write {options}", input: "Łódź,1")
      == refused(1, `line 1: field_1 "Łódź" can't be written exactly as A6`)
  })
}

test "in Latin-1, a literal may hold the last character" with scenarios {
  with_tool(() => {
    expect run_command("read \"('ÿ',I4)\" --names year --encoding latin1", input: "x1901\n")
      == CommandResult { stdout: "year\n1901\n" }
  })
}

test "in Latin-1, a degree sign in the format skips one column" with scenarios {
  with_tool(() => {
    write_file("in", concat([" 12.5", [0xb0], "C1901"]))
    expect run_command("read \"(F5.1,'°C',I4)\" in --no-header --encoding latin1")
      == CommandResult { stdout: "12.5,1901\n" }
  })
}

test "every command treats é in Latin-1 as it does x" with scenarios {
  with_tool(() => {
    format = each("(A2,'x',I4)", "(A2,1Hx,I4)", "(A2,'xxx',TL2,I4)", "('x',T1,A2,'x',I4)")
    command = each("read", "write", "check", "explain")
    arguments = "\"{format}\" --names a,b"
    input = if command == "write" { "a,b\nx,1901\n" } else { "x x1901\n" }
    letter: [u8] = if command == "write" { "é" } else { [0xe9] }
    var accented = run_command(
      "{command} {arguments.replace("x", "é")} --encoding latin1",
      input: input.bytes.replace("x", letter),
    )

    // Only the CSV has é in UTF-8. The byte for it anywhere else is shown as U+FFFD.
    accented.stdout = accented.stdout.replace(if command == "read" { "é" } else { "\u{fffd}" }, "x")
    expect accented == run_command("{command} {arguments}", input: input)
  })
}

test "in Latin-1, what can't be matched or written as it's given is refused" with scenarios {
  with_tool(() => {
    command = each("read", "write", "check", "explain")
    expect run_command("{command} \"('°',I4,'€')\" --encoding latin1")
      == refused(2, "the format, at character 10: Latin-1 doesn't have this character")
    expect run_command("{command} I4 --missing -9,· --encoding latin1")
      == refused(2, "a missing-value code has to be ASCII with --encoding latin1 (see --help)")
    expect run_command("{command} I4 --names é --missing é=-9 --encoding latin1").exit_code == 0
  })
}
