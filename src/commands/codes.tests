// Tests of missing-value codes: how they're declared, read and written.
import server/scenarios { CommandResult, run_command }
import /src/main { refused, with_tool }

test "a second name in one --missing isn't taken for a code" with scenarios {
  with_tool(() => {
    expect run_command("read 2I5 --names t,rain --missing t=-99,rain=-9", input: "  -99   -9\n")
      == refused(2, `--missing: "rain=-9" needs a --missing of its own`)
  })
}

test "two codes with a blank between them are refused" with scenarios {
  with_tool(() => {
    expect run_command(
      "read '(I4,F5.1)' --names year,t --missing '-99 -9'",
      input: "1901  -99\n1902   -9\n",
    ) == refused(2, `--missing: "-99 -9" is several words, so put a comma between codes`)
  })
}

test "every command refuses a code of several words just if one is a number" with scenarios {
  with_tool(() => {
    // write's input may end, or be refused, before it knows the names.
    (command, input) = each(
      ("read", ""),
      ("check", ""),
      ("explain", ""),
      ("write", "t\n"),
      ("write", ""),
      ("write", "x\n"),
    )
    options = "{command} I4 --names t --missing"
    prefix = each("", "t=M,")
    joined = ["-99 -9", "M\t1.5", "1D20  M", "NO +0 DATA", "-99\u{a0}-9", "-99\n-9"]
    for code in joined {
      result = run_command("{options} '{prefix}{code}'", input: input)
      expect result.exit_code == 2 and result.stdout == ""
      expect result.stderr.ends_with("put a comma between codes\n")
    }

    usual = run_command("{options} M", input: input).exit_code
    for code in ["NO DATA", "-99, -9", " -99 ", "- -", "N1 2X"] {
      expect run_command("{options} '{prefix}{code}'", input: input).exit_code == usual
    }
  })
}

test "a pasted code doesn't come out as a measurement" with scenarios {
  with_tool(() => {
    expect run_command(
      "read '(I4,F5.1)' --names 'year,\u{a0}t' --missing 't=-99,\u{a0}-9999\u{202f}' --reasons",
      input: "1901  -99\n1902-9999\n1903  123\n",
    ) == CommandResult { stdout: "year,t\n1901,<missing -99>\n1902,<missing -9999>\n1903,12.3\n" }
    expect run_command("read '(I4,F5.1)' --missing \u{2212}9999", input: "1902-9999\n")
      == refused(2, "--missing: \"\u{2212}9999\" has a digit, so all of it has to be ASCII")
  })
}

test "every command refuses a code that has both a digit and more than ASCII" with scenarios {
  with_tool(() => {
    options = "{each("read", "write", "check", "explain")} I4 --names é --missing"
    prefix = each("", "é=M,")

    // Minus signs and dashes, spaces that are inside or have no width, and other scripts' digits.
    pasted = ["\u{2212}99", "\u{2013}9.9", "9\u{202f}999", "\u{200b}-99", "99\u{feff}", "-９９"]
    for code in pasted[..] + ["9°", "\u{2212}99 \u{2212}9", "é 9x"] {
      result = run_command("{options}='{prefix}{code}'")
      expect result.exit_code == 2 and result.stdout == "" and result.stderr.contains("ASCII")
    }

    for code in ["\u{2014}", "NO\u{a0}DATA", "m²", "é,9", "t:-99"] {
      result = run_command("{options}='{prefix}{code}'")
      expect result.exit_code == 0 and result.stderr == ""
    }
  })
}

test "read leaves missing values empty" with scenarios {
  with_tool(() => {
    options = "--names 'id,2(t)' --missing -9999 --missing t=99"
    expect run_command("read '(I5,2F5.1)' {options}", input: "   99-9999   99\n-9999  9.9 99.0\n")
      == CommandResult {
        stdout: "id,t_1,t_2\n99,,\n,9.9,\n",
        stderr: "fortfmt: cells left empty: 4 missing\n",
      }
  })
}

test "a station id isn't taken for a code that it only equals as a number" with scenarios {
  with_tool(() => {
    options = "A6,I4 --no-header --missing 9999"
    expect run_command("read {options}", input: "009999  12\n")
      == CommandResult { stdout: "009999,12\n" }
    expect run_command("write {options}", input: "009999,12\n")
      == CommandResult { stdout: "009999  12\n" }
  })
}

test "write keeps a text that read doesn't take for a code" with scenarios {
  with_tool(() => {
    options = "A5 --no-header --missing -99.0"
    expect run_command("read {options}", input: "-99  \n") == CommandResult { stdout: "-99\n" }
    expect run_command("write {options}", input: "-99\n") == CommandResult { stdout: "-99  \n" }
  })
}

test "with --reasons, blanks, overflows and each code survive the round trip" with scenarios {
  with_tool(() => {
    records = "M ****    \n  -999-888\n"
    rows = "<missing M>,<overflow>,<blank>\n,<missing -999>,<missing -888>\n"
    options = "'(A2,2I4)' --no-header --missing -999,-888,M"
    expect run_command("read {options} --reasons", input: records) == CommandResult { stdout: rows }
    expect run_command("write {options}", input: rows) == CommandResult { stdout: records }
    expect run_command("write I4 --no-header", input: "<missing -999>")
      == refused(1, `line 1: field_1 "<missing -999>" needs its code to be declared with --missing`)
  })
}

test "write doesn't cut a code down to another code" with scenarios {
  with_tool(() => {
    expect run_command(
      "write F6.1 --no-header --implied --missing -99.9,-99.99",
      input: "<missing -99.99>\n",
    ) == CommandResult { stdout: "-99.99\n" }
  })
}

test "write gives an empty cell its code, and warns if it has none" with scenarios {
  with_tool(() => {
    expect run_command(
      "write '(A6,2I3,I6)' --missing -9999 --missing t=-9",
      input: "id,n,t_1,t_2\n,,,\nx,1,-9,M\n",
    )
      == refused(
        1,
        `line 3: t_2 "M" can't be written exactly as I6`,
        stdout: "          -9 -9999\n",
      )
    expect run_command("write L2,A2 --no-header --missing M", input: ",\n")
      == CommandResult { stdout: " M  \n" }
    expect run_command("write I2", input: "a\n1\n\n2\n") == CommandResult {
      stdout: " 1\n  \n 2\n",
      stderr: "fortfmt: numbers left blank, which Fortran reads as zero: 1 (see --missing)\n",
    }
  })
}

test "an empty integer doesn't get a code that Fortran can't read" with scenarios {
  with_tool(() => {
    expect run_command("write I6 --missing -99.9,-9999", input: "days\n\n")
      == CommandResult { stdout: " -9999\n" }
    expect run_command(
      "write '(I4,I6,F6.1,I6)' --missing -99.9 --missing days=-9999",
      input: "year,days,t,n\n1901,,,\n",
    )
      == CommandResult {
        stdout: "1901 -9999 -99.9      \n",
        stderr: "fortfmt: numbers left blank, which Fortran reads as zero: 1 (see --missing)\n",
      }
  })
}
