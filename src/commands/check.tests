// Tests of check, on files of plain records.
import server/scenarios { CommandResult, run_command, write_file }
import /src/main { lines, with_tool }

test "check lists each flagged value, and counts the hazards" with scenarios {
  with_tool(() => {
    write_file("in", "title\n1901 12.5  3.0\n1902-1234*****\n1903       4.0 \u{1b}x\n")
    command = "check '(I4,2F5.1)' in --skip 1 --names 'year,2(t)'"
    expect run_command(command) == CommandResult {
      exit_code: 1,
      stdout: lines([
        `line 3: year (columns 1-4) "1902": touching (it's 1902, and splitting gives "1902-1234*****")`,
        `line 3: t_1 (columns 5-9) "-1234": touching, implied (it's -123.4, and splitting gives nothing)`,
        `line 3: t_2 (columns 10-14) "*****": touching, overflow (splitting gives nothing)`,
        `line 4: t_1 (columns 5-9) "     ": blank (splitting gives "4.0")`,
        "line 4: t_2 (columns 10-14) \"  4.0\": shifted (it's 4.0, and splitting gives \"\u{fffd}x\")",
        "line 4: \"\u{fffd}x\" after column 14: extra",
        "5 of 9 values flagged",
        "3  touching  no blank separates the value from its neighbor",
        "1  overflow  asterisks stand for a number that didn't fit",
        "1  blank     the field is empty, so splitting skips it",
        "1  implied   an implied point, a scale factor or BZ changes the number",
        "1  shifted   splitting puts another word, or none, in this value's place",
        "1  extra     the line has text past the format's last column",
      ]),
    }
  })
}

test "check exits with 0 unless it flags something that isn't ignored" with scenarios {
  with_tool(() => {
    expect run_command("check '(I2/I2)'", input: " 1\n 2\n")
      == CommandResult { stdout: "0 of 2 values flagged\n" }
    expect run_command("check F2.1 --ignore implied --ignore extra", input: " 1 x\n")
      == CommandResult { stdout: "0 of 1 value flagged\n" }
    expect run_command("check F2.1 --ignore extra --ignore touching --summary", input: "12x\n")
      == CommandResult {
        exit_code: 1,
        stdout: "1 of 1 value flagged\n1  implied  an implied point, a scale factor or BZ changes the number\n",
      }

    expect run_command("check 2F2.1 --ignore implied --summary", input: " 1\n") == CommandResult {
      exit_code: 1,
      stdout: "1 of 2 values flagged\n1  blank  the field is empty, so splitting skips it\n",
    }
  })
}

test "check flags a name with a no-break space in it, and the value that it shifts" with scenarios {
  with_tool(() => {
    expect run_command("check A9,I3", input: "SAN\u{a0}JOSE 12\n") == CommandResult {
      exit_code: 1,
      stdout: lines([
        "line 1: field_1 (columns 1-9) \"SAN\u{a0}JOSE\": split (splitting gives \"SAN\")",
        `line 1: field_2 (columns 10-12) " 12": shifted (it's 12, and splitting gives "JOSE")`,
        "2 of 2 values flagged",
        "1  split    a blank inside the value makes two words of it",
        "1  shifted  splitting puts another word, or none, in this value's place",
      ]),
    }
  })
}

test "check reports a line's values before its extra text" with scenarios {
  with_tool(() => {
    expect run_command("check '(A9,I3)' --names id,n", input: "SAN\u{a0}JOSE 12 x\nBERN      34\n")
      == CommandResult {
        exit_code: 1,
        stdout: lines([
          "line 1: id (columns 1-9) \"SAN\u{a0}JOSE\": split (splitting gives \"SAN\")",
          `line 1: n (columns 10-12) " 12": shifted (it's 12, and splitting gives "JOSE")`,
          `line 1: "x" after column 12: extra`,
          "2 of 4 values flagged",
          "1  split    a blank inside the value makes two words of it",
          "1  shifted  splitting puts another word, or none, in this value's place",
          "1  extra    the line has text past the format's last column",
        ]),
      }
  })
}
