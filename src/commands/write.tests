// Tests of write, on files of plain records, and how it tells a header from data.
import server/scenarios { CommandResult, run_command, write_file }
import /src/main { lines, refused, with_tool }

test "write fills lines, skipped columns and literals" with scenarios {
  with_tool(() => {
    write_file("in", "id,year,ok,a,b,c\r\n\"BERN, CH\",1901.0,true,-1.5,2,3e-1\r\n\r\nX,2,F,0,0,0")
    expect run_command("write \"(A8,' y',I4,T17,L1,3X/(2F5.1))\" in --values 6") == CommandResult {
      stdout: lines([
        "BERN, CH y1901  T", " -1.5  2.0", "  0.3", "X        y   2  F", "  0.0  0.0", "  0.0",
      ]),
    }

    expect run_command("write \"(T5,I1,T2,'ab'//I1)\" --no-header", input: "1,2")
      == CommandResult { stdout: " ab 1\n\n2\n" }
    expect run_command("write I2") == CommandResult {}
  })
}

test "write refuses a row that wouldn't read back" with scenarios {
  with_tool(() => {
    expect run_command("write '(I1/F4.1)' --no-header", input: "1,1.234")
      == refused(1, `line 1: field_2 "1.234" can't be written exactly as F4.1`)
    expect run_command("write '(I4,T3,I2)' --no-header", input: "1950,50\n1950,51") == refused(
      1,
      `line 2: field_1 "1950" shares columns with a value that's spelled differently there`,
      stdout: "1950\n",
    )
    expect run_command("write 2I2", input: "a,b\n1\n")
      == refused(1, "line 2: the row has 1 cell, and a record has 2")
    expect run_command("write 2I2", input: "a,b\n1,2,3\n")
      == refused(1, "line 2: the row has 3 cells, and a record has 2")
    expect run_command("write A9 --no-header", input: "\"x\n\ny\"\n")
      == refused(1, "line 1: field_1 \"x\u{fffd}\u{fffd}y\" can't be written exactly as A9")
    expect run_command("write A9", input: "a\n\"x\n") == refused(1, "line 2: a quote isn't closed")
  })
}

test "write takes back a date that's read both whole and in parts" with scenarios {
  with_tool(() => {
    expect run_command("write '(I8,T1,I4,2I2)' --no-header", input: "19500105,1950,1,5\n")
      == CommandResult { stdout: "19500105\n" }
    expect run_command("write '({each("A5", "I5")},T1,F5.1)' --no-header", input: "  123,12.3\n")
      == CommandResult { stdout: "  123\n" }
  })
}

test "write doesn't take a row of data for the header" with scenarios {
  with_tool(() => {
    expect run_command("write A1,I4", input: each("x,1950\n", "x,\n"))
      == refused(1, "line 1: this looks like data, so give --no-header or --names")
    expect run_command("write A1,I4 --names x,1950", input: "x,1950\ny,1\n")
      == CommandResult { stdout: "y   1\n" }
    expect run_command("write 2I1 --names a,b", input: "b,a\n1,2\n")
      == refused(1, "line 1: the header doesn't match --names")
  })
}

test "write doesn't take a first row of marks for the header" with scenarios {
  with_tool(() => {
    expect run_command(
      "write A4,2I5 --missing -9999",
      input: "BERN,<missing -9999>,<blank>\nOSLO,1,2\n",
    ) == refused(1, "line 1: this looks like data, so give --no-header or --names")
  })
}

test "write takes no row of data for the header, if it has a column that isn't text"
    with scenarios {
  with_tool(() => {
    numbers = ["1", " -1e1", "", "<blank>", "<overflow>", "<missing M>", "M"]
    (format, cell) =
      each(numbers.map(text => ("F5.1", text)) + [("L1", "T"), ("L1", "false"), ("L1", "")])
    (others, before) = each(("A4", "BERN"), ("I4", "M"), ("L4", "true"))
    command = "write {others},{format} --missing M"
    expect run_command("{command} --no-header", input: "{before},{cell}\n").exit_code == 0
    expect run_command(command, input: "{before},{cell}\n")
      == refused(1, "line 1: this looks like data, so give --no-header or --names")
  })
}

test "a first row of codes for every value is data, though other codes have names" with scenarios {
  with_tool(() => {
    expect run_command(
      "write '(A4,I4,F5.1)' --missing t=-9 --missing M",
      input: "BERN,M,M\nGENF,1901,4.5\n",
    ) == refused(1, "line 1: this looks like data, so give --no-header or --names")
  })
}

test "a heading may be a code or a logical, if the rest shows that it's a header" with scenarios {
  with_tool(() => {
    expect run_command("write 2I2,L2 --missing M", input: "Y,M,T\n1,2,F\n")
      == CommandResult { stdout: " 1 2 F\n" }
  })
}
