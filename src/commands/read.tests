// Tests of read, on files of plain records.
import server/scenarios { CommandResult, run_command, write_file }
import /src/hazards { Hazard }
import /src/main { lines, refused, with_tool }

test "read converts records of several lines" with scenarios {
  with_tool(() => {
    write_file("in", "STATIONS\r\nBERN, CH 1901T\r\n-123  45\r\n\"X\"      1902F\r\n 1.5-0.0")
    expect run_command("read '(A8,1X,I4,L1/2F4.1)' in --skip 1 --names 'id,year,ok,2(t)'")
      == CommandResult {
        stdout: lines([
          "id,year,ok,t_1,t_2",
          "\"BERN, CH\",1901,T,-12.3,4.5",
          "\"\"\"X\"\"\",1902,F,1.5,-0.0",
        ]),
      }

    expect run_command("read I2 -") == CommandResult { stdout: "field_1\n" }
  })
}

test "read keeps a format's modes when it goes back to its last group" with scenarios {
  with_tool(() => {
    write_file("flux.dat", "1901 12   -4.5  1.5D2    125\n1.5-100\n")
    expect run_command("read '(I4,BZ,2(1X,F4.1),1P,(2E7.1))' flux.dat --values 6 --no-header")
      == CommandResult { stdout: "1901,120.0,-4.5,1.5E+2,1.25,1.5E-100\n" }
  })
}

test "read leaves blanks and overflows empty, and says what the CSV doesn't show" with scenarios {
  with_tool(() => {
    expect run_command("read '(3I2)' --no-header --ignore extra", input: "** 1\n\n 1 2 3 4\n")
      == CommandResult {
        stdout: ",1,\n,,\n1,2,3\n",
        stderr: lines([
          "fortfmt: cells left empty: 4 blank, 1 overflowed",
          "fortfmt: lines with text past the format's last column: 1",
        ]),
      }

    expect run_command("read '(A2)' --no-header", input: "\n") == CommandResult { stdout: "\"\"\n" }
  })
}

test "read stops at a record that it can't convert" with scenarios {
  with_tool(() => {
    expect run_command("read '(I2/2I2)' --no-header", input: " 1\n 2 3\n 4\n 5 x\n")
      == refused(1, "line 4: field_3 (columns 3-4) \" x\" can't be read as I2", stdout: "1,2,3\n")
    expect run_command("read '(A1)' --no-header", input: [0xfc])
      == refused(1, "line 1: field_1 (column 1) \"\u{fffd}\" isn't UTF-8, so try --encoding latin1")
    expect run_command("read '(I2)' nowhere") == refused(2, "\"nowhere\": no such file or folder")
  })
}

test "a file can't end in the middle of a record, unless no value is lost" with scenarios {
  with_tool(() => {
    expect run_command("read '(I1/I1)' --no-header", input: "1\n2\n3\n")
      == refused(1, "line 3: the file ends after 1 of this record's 2 lines", stdout: "1,2\n")
    expect run_command("read '(I1/I1)' --no-header", input: "1\n2\n\n")
      == CommandResult { stdout: "1,2\n" }
    expect run_command("read '(I1/)' --no-header", input: "1\n\n2\n")
      == CommandResult { stdout: "1\n2\n" }
  })
}

test "read stops at a number that its line cuts short" with scenarios {
  with_tool(() => {
    expect run_command(
      "read '(I4,F5.1)' --names year,t --missing -9999 {each("", "--ignore extra")}",
      input: "1901  123\n1902-99\n1903  456\n",
    )
      == refused(
        1,
        `line 2: t (columns 5-9) "-99" is cut short, so mend the line or give --ignore truncated`,
        stdout: "year,t\n1901,12.3\n",
      )
  })
}

test "with --ignore truncated, read warns of a line that ends inside a number" with scenarios {
  with_tool(() => {
    expect run_command("read '(I5)' --no-header --missing -9999 --ignore truncated", input: "-99")
      == CommandResult {
        stdout: "-99\n",
        stderr: "fortfmt: numbers cut short by the end of their line: 1\n",
      }
  })
}

test "a short line is fine if it only cuts text, logicals, blanks, asterisks or whole codes"
    with scenarios {
  with_tool(() => {
    expect run_command(
      "read '(/I4,F5.1,A4)' --names year,t,flag --missing M",
      input: "TITLE\n1901M\nTITLE\n1902  123AB\nTITLE\n1903\nTITLE\n1904**\n",
    )
      == CommandResult {
        stdout: "year,t,flag\n1901,,\n1902,12.3,AB\n1903,,\n1904,,\n",
        stderr: lines([
          "fortfmt: cells left empty: 1 blank, 1 overflowed, 1 missing",
          "fortfmt: lines with text past the format's last column: 4",
        ]),
      }

    expect run_command("read I6 --no-header --reasons --missing -99", input: "-99\n")
      == CommandResult { stdout: "<missing -99>\n" }
    expect run_command("read L6 --no-header", input: ".T\n") == CommandResult { stdout: "T\n" }
  })
}

test "read stops at a line that has values and text past the format" with scenarios {
  with_tool(() => {
    advice = "so check the format and the encoding, or give --ignore extra"
    expect run_command(
      "read '(I4,F5.1)' --names year,t",
      input: "1901  123\r1902  456\r1903  789\r",
    ) == refused(1, "line 1: there's text past column 9, {advice}", stdout: "year,t\n")
    expect run_command(
      "read '(A8,I4,F5.1)' --names id,year,t --ignore truncated",
      input: "BERN    190112.5\nZÜRICH  1901  123\n",
    )
      == refused(
        1,
        "line 2: there's text past column 17, {advice}",
        stdout: "id,year,t\nBERN,1901,12.5\n",
      )
  })
}

test "only text counts as past the format, and not on a line that's skipped whole" with scenarios {
  with_tool(() => {
    expect run_command("read '(2X/I2/I2,2X)' --no-header", input: "TITLE\n 1 \t\r\n 2ab\n")
      == CommandResult {
        stdout: "1,2\n",
        stderr: "fortfmt: lines with text past the format's last column: 1\n",
      }

    expect run_command("read '(I2/I2,2X)' --no-header", input: " 1\n    x\n") == refused(
      1,
      "line 2: there's text past column 4, so check the format and the encoding, or give --ignore extra",
    )
  })
}

test "read takes --ignore for trimmed lines and sequence numbers, and nothing else" with scenarios {
  with_tool(() => {
    command = "read '(I4,F5.1)' --names year,t --missing -9999"
    expect run_command(
      "{command} --ignore truncated --ignore extra",
      input: "190112.5\n1902  123 00020\n1903-9999 00030\n",
    )
      == CommandResult {
        stdout: "year,t\n1901,12.5\n1902,12.3\n1903,\n",
        stderr: lines([
          "fortfmt: cells left empty: 1 missing",
          "fortfmt: numbers cut short by the end of their line: 1",
          "fortfmt: lines with text past the format's last column: 2",
        ]),
      }

    hazard = each(Hazard.all)
    expect run_command("{command} --ignore {hazard.name}").exit_code
      == if hazard is :truncated | :extra { 0 } else { 2 }
  })
}

test "read and check stop if --skip drops a whole file that has text after a CR" with scenarios {
  with_tool(() => {
    (command, header) = each(("read", "field_1\n"), ("check", ""))
    message = "--skip drops the whole file, since a CR alone doesn't end a line, so change CR to LF"
    end = each("", "\r", "\n", "\r\n", "\r\u{1a}")
    expect run_command("{command} I4 --skip 1", input: "YEARS\r1901\r1902{end}")
      == refused(1, "line 1: {message}", stdout: header)
    expect run_command("{command} I4 --skip {each(4, 9)}", input: "A\r\n\r \rB\nC\rD\nE{end}")
      == refused(1, "line 2: {message}", stdout: header)
  })
}

test "a CR in a skipped line is fine if no text follows it, or if a line is left to read"
    with scenarios {
  with_tool(() => {
    command = each("read", "check")
    input = each("A\r", "A\r\r\n", "A\r \t\n", "A\r\u{1a}", "A\r\nB\r\n")
    expect run_command("{command} I4 --skip 2", input: input) == run_command("{command} I4")
    rest = each("1901\n", "\n")
    expect run_command("{command} I4 --skip 1", input: "A\rB\n{rest}")
      == run_command("{command} I4 --skip 1", input: "A\n{rest}")
  })
}
