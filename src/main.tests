// These tests run the real main on a simulated machine.
import csv
import server/scenarios { CommandResult, run_command, start_command, write_file }

pub fn with_tool(scene: fn()) { scenarios.run(main, autostart: false, scene) }

pub fn lines(texts: [Str]) -> Text { texts.map(text => "{text}\n").join("") }

pub fn refused(exit_code: u8, message: Str, stdout: Str = "") -> CommandResult {
  CommandResult { exit_code, stdout, stderr: "fortfmt: {message}\n" }
}

test "explain lists where each value lies" with scenarios {
  with_tool(() => {
    expect run_command(
      "explain '(A8,1X,I4/(2F5.1))' --values 5 --names 'id,year,3(t)' --missing t_3=-99,M"
    )
      == CommandResult {
        stdout: lines([
          "name  line  columns  descriptor  missing",
          "id    1     1-8      A8",
          "year  1     10-13    I4",
          "t_1   2     1-5      F5.1",
          "t_2   2     6-10     F5.1",
          "t_3   3     1-5      F5.1        -99,M",
        ]),
      }
  })
}

test "a mistake on the command line exits with 2" with scenarios {
  with_tool(() => {
    expect run_command("explain '(I4,A)'")
      == refused(2, "the format, at character 6: expected a width")
    expect run_command("explain '(4X)'")
      == refused(2, "the format can't be used: it has no descriptor that holds a value")
    expect run_command("explain '(2I4)' --names a,a") == refused(2, "--names: a is there twice")
    expect run_command("explain '(I4)' --values 0").exit_code == 2
    expect run_command("explain '(I4)' --missing t=9")
      == refused(2, "--missing: no value is named \"t\"")
    expect run_command("--help").stdout.contains("usage")
  })
}

test "read leaves missing values empty" with scenarios {
  with_tool(() => {
    options = "--names 'id,2(t)' --missing -9999 --missing t=99"
    expect run_command("read '(I5,2F5.1)' {options}", input: "   99-9999   99\n-9999  9.9 99.0\n")
      == CommandResult {
        stdout: "id,t_1,t_2\n99,,\n,9.9,\n",
        stderr: "fortfmt: cells left empty: 4 missing\n",
      }
  })
}

test "a reader that goes away ends the tool with 141" with scenarios {
  with_tool(() => {
    write_file("in", "1\n")
    process = start_command("read I1 in")
    process.close_output()
    expect process.wait_for_exit(1m) == 141
  })
}

test "write gives an empty cell its code, and warns if it has none" with scenarios {
  with_tool(() => {
    expect run_command(
      "write '(A6,2I3,I6)' --missing -9999 --missing t=-9",
      input: "id,n,t_1,t_2\n,,,\nx,1,-9,M\n",
    )
      == refused(
        1,
        `line 3: t_2 "M" can't be written exactly as I6`,
        stdout: "          -9 -9999\n",
      )
    expect run_command("write L2,A2 --no-header --missing M", input: ",\n")
      == CommandResult { stdout: " M  \n" }
    expect run_command("write I2", input: "a\n1\n\n2\n") == CommandResult {
      stdout: " 1\n  \n 2\n",
      stderr: "fortfmt: numbers left blank, which Fortran reads as zero: 1 (see --missing)\n",
    }
  })
}

test "write doesn't start a file with bytes that read drops as a byte-order mark" with scenarios {
  with_tool(() => {
    message = "the record would start with a byte-order mark, which reading drops"
    expect run_command("write A4,2I4", input: "a,b,c\n\u{feff}x,1234,5678\n")
      == refused(1, "line 2: {message}")
    expect run_command("write A4 --no-header --encoding latin1", input: "ï»¿x\n")
      == refused(1, "line 1: {message}")
    expect run_command("write \"'\u{feff}'/A4\"", input: "a\nx\n")
      == refused(1, "line 2: {message}")
    expect run_command("write \"('\u{feff}'/A4)\"", input: "id\nBERN\n")
      == refused(1, "line 2: {message}")
    expect run_command("write A4", input: "a\nx\nx\u{feff}\n")
      == CommandResult { stdout: "x   \nx\u{feff}\n" }
  })
}

test "write keeps a text that read doesn't take for a code" with scenarios {
  with_tool(() => {
    options = "A5 --no-header --missing -99.0"
    expect run_command("read {options}", input: "-99  \n") == CommandResult { stdout: "-99\n" }
    expect run_command("write {options}", input: "-99\n") == CommandResult { stdout: "-99  \n" }
  })
}

test "with --reasons, blanks, overflows and each code survive the round trip" with scenarios {
  with_tool(() => {
    records = "M ****    \n  -999-888\n"
    rows = "<missing M>,<overflow>,<blank>\n,<missing -999>,<missing -888>\n"
    options = "'(A2,2I4)' --no-header --missing -999,-888,M"
    expect run_command("read {options} --reasons", input: records) == CommandResult { stdout: rows }
    expect run_command("write {options}", input: rows) == CommandResult { stdout: records }
    expect run_command("write I4 --no-header", input: "<missing -999>")
      == refused(1, `line 1: field_1 "<missing -999>" needs its code to be declared with --missing`)
  })
}

test "Latin-1 text takes one column for each character" with scenarios {
  with_tool(() => {
    write_file("in", concat(["Z", [0xfc], "rich1"]))
    options = "'(A6,I1)' --no-header --encoding latin1"
    expect run_command("read {options} in") == CommandResult { stdout: "Zürich,1\n" }
    expect run_command("write {options}", input: "Łódź,1")
      == refused(1, `line 1: field_1 "Łódź" can't be written exactly as A6`)
  })
}

test "in Latin-1, a literal may hold the last character" with scenarios {
  with_tool(() => {
    expect run_command("read \"('ÿ',I4)\" --names year --encoding latin1", input: "x1901\n")
      == CommandResult { stdout: "year\n1901\n" }
  })
}

test "a second name in one --missing isn't taken for a code" with scenarios {
  with_tool(() => {
    expect run_command("read 2I5 --names t,rain --missing t=-99,rain=-9", input: "  -99   -9\n")
      == refused(2, `--missing: "rain=-9" needs a --missing of its own`)
  })
}

test "in Latin-1, a degree sign in the format skips one column" with scenarios {
  with_tool(() => {
    write_file("in", concat([" 12.5", [0xb0], "C1901"]))
    expect run_command("read \"(F5.1,'°C',I4)\" in --no-header --encoding latin1")
      == CommandResult { stdout: "12.5,1901\n" }
  })
}

test "every command treats é in Latin-1 as it does x" with scenarios {
  with_tool(() => {
    format = each("(A2,'x',I4)", "(A2,1Hx,I4)", "(A2,'xxx',TL2,I4)", "('x',T1,A2,'x',I4)")
    command = each("read", "write", "check", "explain")
    arguments = "\"{format}\" --names a,b"
    input = if command == "write" { "a,b\nx,1901\n" } else { "x x1901\n" }
    letter: [u8] = if command == "write" { "é" } else { [0xe9] }
    var accented = run_command(
      "{command} {arguments.replace("x", "é")} --encoding latin1",
      input: input.bytes.replace("x", letter),
    )

    // Only the CSV has é in UTF-8. The byte for it anywhere else is shown as U+FFFD.
    accented.stdout = accented.stdout.replace(if command == "read" { "é" } else { "\u{fffd}" }, "x")
    expect accented == run_command("{command} {arguments}", input: input)
  })
}

test "in Latin-1, what can't be matched or written as it's given is refused" with scenarios {
  with_tool(() => {
    command = each("read", "write", "check", "explain")
    expect run_command("{command} \"('°',I4,'€')\" --encoding latin1")
      == refused(2, "the format, at character 10: Latin-1 doesn't have this character")
    expect run_command("{command} I4 --missing -9,· --encoding latin1")
      == refused(2, "a missing-value code has to be ASCII with --encoding latin1 (see --help)")
    expect run_command("{command} I4 --names é --missing é=-9 --encoding latin1").exit_code == 0
  })
}

test "a station id isn't taken for a code that it only equals as a number" with scenarios {
  with_tool(() => {
    options = "A6,I4 --no-header --missing 9999"
    expect run_command("read {options}", input: "009999  12\n")
      == CommandResult { stdout: "009999,12\n" }
    expect run_command("write {options}", input: "009999,12\n")
      == CommandResult { stdout: "009999  12\n" }
  })
}

test "write doesn't cut a code down to another code" with scenarios {
  with_tool(() => {
    expect run_command(
      "write F6.1 --no-header --implied --missing -99.9,-99.99",
      input: "<missing -99.99>\n",
    ) == CommandResult { stdout: "-99.99\n" }
  })
}

test "two codes with a blank between them are refused" with scenarios {
  with_tool(() => {
    expect run_command(
      "read '(I4,F5.1)' --names year,t --missing '-99 -9'",
      input: "1901  -99\n1902   -9\n",
    ) == refused(2, `--missing: "-99 -9" is several words, so put a comma between codes`)
  })
}

test "every command refuses a code of several words just if one is a number" with scenarios {
  with_tool(() => {
    // write's input may end, or be refused, before it knows the names.
    (command, input) = each(
      ("read", ""),
      ("check", ""),
      ("explain", ""),
      ("write", "t\n"),
      ("write", ""),
      ("write", "x\n"),
    )
    options = "{command} I4 --names t --missing"
    prefix = each("", "t=M,")
    joined = ["-99 -9", "M\t1.5", "1D20  M", "NO +0 DATA", "-99\u{a0}-9", "-99\n-9"]
    for code in joined {
      result = run_command("{options} '{prefix}{code}'", input: input)
      expect result.exit_code == 2 and result.stdout == ""
      expect result.stderr.ends_with("put a comma between codes\n")
    }

    usual = run_command("{options} M", input: input).exit_code
    for code in ["NO DATA", "-99, -9", " -99 ", "- -", "N1 2X"] {
      expect run_command("{options} '{prefix}{code}'", input: input).exit_code == usual
    }
  })
}

test "a DOS end-of-file mark doesn't make a row" with scenarios {
  with_tool(() => {
    expect run_command(
      "read '(A4,F5.1)' --names id,t",
      input: "BERN  123\r\nGENF  -45\r\n\u{1a}\u{1a}",
    ) == CommandResult { stdout: "id,t\nBERN,12.3\nGENF,-4.5\n" }
  })
}

test "Ctrl-Z isn't data at a file's very end, and is like Ctrl-Y unless it starts a line"
    with scenarios {
  with_tool(() => {
    (command, skip) = each(
      ("read A2,I1", 0),
      ("check A2,I1", 0),
      ("check A2,I1 --summary --ignore touching --ignore shifted", 0),
      ("read A2/A2 --skip 1", 1),
    )
    start = each("", "\u{feff}")
    keys = ["A", "\u{1a}", "\r", "\n"]
    size = each(0..=3)
    for n in 0..4.pow(size) {
      body = start + List.filled_by(size, place => keys[n / 4.pow(place) % 4]).join("")
      plain = body.trim_end_chars("\u{1a}").replace("\u{1a}", "\u{19}")
      var expected = run_command(command, input: plain)
      texts = plain.trim_prefix(start).split('\n').list()
      if texts[skip..].find_where(text => text.starts_with("\u{19}")) is some(at) {
        // What comes before that line is printed as usual, but for check's summary.
        before = if skip + at == 0 { "" } else { start + lines(texts[..skip + at]) }
        printed = run_command(command, input: before).stdout
          .lines()
          .filter(text => command.starts_with("read") or text.starts_with("line "))
          .map(text => "{text}\n")
        expected = stray(skip + at + 1, "a Ctrl-Z", stdout: printed.join(""))
      }

      for end in ["", "\u{1a}\u{1a}"] {
        // Splitting sees a final Ctrl-Z, so check's whole report on one is tested further down.
        if command == "check A2,I1" and (body + end).ends_with("\u{1a}") { continue }

        var found = run_command(command, input: body + end)
        found.stdout = found.stdout.replace("\u{1a}", "\u{19}")
        expect found == expected
      }
    }
  })
}

test "explain lists the lead's values first" with scenarios {
  with_tool(() => {
    expect run_command(
      "explain '(I4,(2F5.1))' --lead '(A8/I3)' --count n --values 4 --names 'id,n,p,3(t)' --missing t=-9999"
    )
      == CommandResult {
        stdout: lines([
          "name  line  columns  descriptor  missing",
          "id    L1    1-8      A8",
          "n     L2    1-3      I3",
          "p     1     1-4      I4",
          "t_1   1     5-9      F5.1        -9999",
          "t_2   1     10-14    F5.1        -9999",
          "t_3   2     1-5      F5.1        -9999",
        ]),
      }
  })
}

test "default names and codes cover the whole row, but the lead's modes don't" with scenarios {
  with_tool(() => {
    expect run_command(
      "explain F5.1 --lead \"BZ,1P,'°',I2\" --count field_1 --encoding latin1 --missing field=9 --missing field_1=M"
    )
      == CommandResult {
        stdout: lines([
          "name     line  columns  descriptor  missing",
          "field_1  L1    2-3      BZ,I2       9,M",
          "field_2  1     1-5      F5.1        9",
        ]),
      }
  })
}

test "a mistake in --lead or --count exits with 2" with scenarios {
  with_tool(() => {
    command = "{each("read", "write", "check", "explain")} I4"
    expect run_command("{command} {each("--lead I2", "--count field_1")}")
      == refused(2, "--lead and --count have to be given together (see --help)")
    expect run_command("{command} --lead I2,A --count n")
      == refused(2, "--lead: at character 5: expected a width")
    expect run_command("{command} --lead 2X --count n")
      == refused(2, "--lead: it has no descriptor that holds a value")
    expect run_command("{command} --lead I2 --count n --names n")
      == refused(2, "--names: the row has 2 values, and only 1 got a name")
    expect run_command("{command} --lead I2 --count year --names n,year") == refused(
      2,
      `--count: "year" has to name one of the lead's I fields, or two as in first..last`,
    )
  })
}

test "check flags a lead's values at their own lines, once for the block" with scenarios {
  with_tool(() => {
    expect run_command(
      "check '(I4,F5.1)' --lead '(A8,I3)' --count n --names id,n,p,t",
      input: "SAN JOSE  2\n 850 12.3\n 700-10.5\nBERN      0\n",
    )
      == CommandResult {
        exit_code: 1,
        stdout: lines([
          `line 1: id (columns 1-8) "SAN JOSE": split (splitting gives "SAN")`,
          `line 1: n (columns 9-11) "  2": shifted (it's 2, and splitting gives "JOSE")`,
          `line 3: p (columns 1-4) " 700": touching (it's 700, and splitting gives "700-10.5")`,
          `line 3: t (columns 5-9) "-10.5": touching (it's -10.5, and splitting gives nothing)`,
          "4 of 8 values flagged",
          "2  touching  no blank separates the value from its neighbor",
          "1  split     a blank inside the value makes two words of it",
          "1  shifted   splitting puts another word, or none, in this value's place",
        ]),
      }
  })
}

test "check stops at a bad count or a short block, whatever is ignored" with scenarios {
  with_tool(() => {
    ignored =
      Hazard.all.filter(hazard => hazard is not :extra).map(hazard => "--ignore {hazard.name}")
    command = "check I2 --lead A2/I2 --count n --names id,n,p {ignored.join(" ")}"
    before = "AB\n 1 x\n 5\n"
    flagged = "line 2: \"x\" after column 2: extra\n"
    expect run_command(command, input: "{before}CD\n** x\n")
      == refused(1, `line 4: the count needs n (columns 1-2) "**", which is overflowed`, flagged)
    expect run_command(command, input: "{before}CD\n 2\n 6\n")
      == refused(1, "line 4: the file ends after 1 of 2 records in this block", flagged)
    expect run_command(command, input: "{before}CD\n")
      == refused(1, "line 4: the file ends after 1 of this lead's 2 lines", flagged)
  })
}

test "read puts each block's lead in front of its records" with scenarios {
  with_tool(() => {
    expect run_command(
      "read '(I4,3F5.1)' --lead '(I6,1X,A9,2I5)' --count first..last --names 'id,name,first,last,year,3(t)' --missing t=-9999 --skip 1",
      input: lines([
        "MONTHLY MEANS",
        " 10010 JAN MAYEN 1921 1922",
        "1921  -44  -71-9999",
        "1922   -9 -1.5   12",
        " 66300 BERN      1901 1901",
        "1901  123-1045    0",
      ]),
    )
      == CommandResult {
        stdout: lines([
          "id,name,first,last,year,t_1,t_2,t_3",
          "10010,JAN MAYEN,1921,1922,1921,-4.4,-7.1,",
          "10010,JAN MAYEN,1921,1922,1922,-0.9,-1.5,1.2",
          "66300,BERN,1901,1901,1901,12.3,-104.5,0.0",
        ]),
        stderr: "fortfmt: cells left empty: 1 missing\n",
      }
  })
}

test "a blank line in a block is a record, and a block of no records has a row" with scenarios {
  with_tool(() => {
    expect run_command(
      "read '(I4,F5.1)' --lead '(A4/I2,1P,F4.0)' --count field_2 --reasons",
      input: "BERN\n 2  15\n 850  123\n\nGENF\n 0\nSION\n 1  20\n 700*****\n\n\n\n",
    )
      == CommandResult {
        stdout: lines([
          "field_1,field_2,field_3,field_4,field_5",
          "BERN,2,1.5,850,12.3",
          "BERN,2,1.5,<blank>,<blank>",
          "GENF,0,<blank>,,",
          "SION,1,2.0,700,<overflow>",
        ]),
      }
  })
}

test "read stops at a bad count or a short block, whatever is ignored" with scenarios {
  with_tool(() => {
    ignored = each("", "--ignore truncated --ignore extra")
    command = "read '(I4,F5.1)' --lead '(A4,I3)' --count n --names id,n,p,t {ignored}"
    (before, rows) = ("BERN  1\n 850  123\n", "id,n,p,t\nBERN,1,850,12.3\n")
    expect run_command(command, input: "{before}GENF  3\n 850   45\n 700  -12\n") == refused(
      1,
      "line 3: the file ends after 2 of 3 records in this block",
      stdout: "{rows}GENF,3,850,4.5\nGENF,3,700,-1.2\n",
    )
    expect run_command("{command} --missing 999", input: "{before}GENF999\n 850   45\n")
      == refused(1, `line 3: the count needs n (columns 5-7) "999", which is missing`, rows)
    expect run_command(command, input: "{before}GENF -1\n")
      == refused(1, "line 3: the count is -1, which is negative", rows)
    expect run_command(command, input: "{before}\n\nGENF  0\n")
      == refused(1, `line 3: the count needs n (columns 5-7) "", which is blank`, rows)
    expect run_command("{command} --skip 1 --no-header", input: "BERN  0\rGENF  0\r").stderr
      .contains("CR")
  })
}

test "a lead is held to a record's rules, and noted once for its block" with scenarios {
  with_tool(() => {
    command = "read I2 --lead I2/A2,I2,I3 --count n --names x,id,y,n,p --no-header"
    (lead, message) = each(
      (" ?\nAB 1  0", `line 1: x (columns 1-2) " ?" can't be read as I2`),
      (
        " 1\nAB 1 0",
        `line 2: n (columns 5-7) " 0" is cut short, so mend the line or give --ignore truncated`,
      ),
      (
        " 1 x\nAB 1  0",
        "line 1: there's text past column 2, so check the format and the encoding, or give --ignore extra",
      ),
    )
    expect run_command(command, input: lead) == refused(1, message)
    expect run_command(
      "{command} --ignore truncated --ignore extra --missing -9",
      input: "** x\n\",-9 2\n 1\n 2\n\n   1  0\n\u{1a}",
    )
      == CommandResult {
        stdout: ",\"\"\",\",,2,1\n,\"\"\",\",,2,2\n,,1,0,\n",
        stderr: lines([
          "fortfmt: cells left empty: 1 blank, 1 overflowed, 1 missing",
          "fortfmt: numbers cut short by the end of their line: 1",
          "fortfmt: lines with text past the format's last column: 1",
        ]),
      }
  })
}

test "write takes each block's count from its first row" with scenarios {
  with_tool(() => {
    expect run_command(
      "write '(I4,F5.1)' --lead '(A4,I3)' --count n --missing t=-9999 --implied",
      input: "id,n,p,t\nBERN,2,850,12.3\nBERN,2,700,\nGENF,0,,\nSION,1,850,4.5\nSION,1,850,-1.2\n",
    )
      == CommandResult {
        stdout: "BERN  2\n 850  123\n 700-9999\nGENF  0\nSION  1\n 850   45\nSION  1\n 850  -12\n",
      }

    expect run_command(
      "write I2 --lead I2/I2 --count field_2 --no-header",
      input: ",2.0,1\n\n,2.0,2\n,-0, \n",
    )
      == CommandResult {
        stdout: "  \n 2\n 1\n 2\n  \n-0\n",
        stderr: "fortfmt: numbers left blank, which Fortran reads as zero: 2 (see --missing)\n",
      }
  })
}

test "write notices a year that a block lacks" with scenarios {
  with_tool(() => {
    expect run_command("write '(I4,F5.1)' --lead '(A4,2I5)' --count first..last", input: lines([
      "id,first,last,year,t",
      "BERN,1901,1901,1901,12.3",
      "GENF,1901,1903,1901,4.5",
      "GENF,1901,1903,1903,5.0",
      "SION,1901,1901,1901,6.1",
    ]))
      == refused(
        1,
        `line 5: id "SION" differs from "GENF" on line 3, whose block has only 2 of 3 records`,
        stdout: "BERN 1901 1901\n1901 12.3\n",
      )
  })
}

test "write prints nothing of the block in which it stops" with scenarios {
  with_tool(() => {
    needs = "line 3: the count needs n (columns 2-3)"
    (rows, message) = each(
      ("B,-1,1", "line 3: the count is -1, which is negative"),
      ("B,<blank>,1", "{needs} \"  \", which is blank"),
      ("B,<overflow>,1", "{needs} \"**\", which is overflowed"),
      ("B,99,1", "{needs} \"99\", which is missing"),
      ("B,,1", "{needs} \"99\", which is missing"),
      ("B,1.5,1", `line 3: n "1.5" can't be written exactly as I2`),
      ("B,0,0", `line 3: p "0" would be lost, since the count is 0`),
      ("B,0,<blank>", `line 3: p "<blank>" would be lost, since the count is 0`),
      (
        "B,2,1\nB,02,2",
        `line 4: n "02" differs from "2" on line 3, whose block has only 1 of 2 records`,
      ),
      (
        "B,2,1\nB ,2,2",
        `line 4: id "B " differs from "B" on line 3, whose block has only 1 of 2 records`,
      ),
      ("B,2,1\nB,2,x", `line 4: p "x" can't be written exactly as I2`),
      ("B,2,1\nB,2", "line 4: the row has 2 cells, and a record with its lead has 3"),
      ("B,3,1\nB,3,2", "line 3: the CSV ends after 2 of 3 records in this block"),
    )
    expect run_command(
      "write I2 --lead A1,I2 --count n --missing 99",
      input: "id,n,p\nA,1,5\n{rows}\n",
    ) == refused(1, message, stdout: "A 1\n 5\n")
  })
}

test "write's rules for the start of the CSV and of the file cover the lead" with scenarios {
  with_tool(() => {
    command = "write A4,I2 --lead A4,I2 --count n"
    expect run_command(command, input: each("id,1,name,p\n", "id,n,name,850\n"))
      == refused(1, "line 1: this looks like data, so give --no-header or --names")
    expect run_command(command, input: "id,m,name,n\n").exit_code == 2
    expect run_command(command) == CommandResult {}
    expect run_command(command, input: "id,n,name,p\n\u{feff}x,0,,\n")
      == refused(1, "line 2: the record would start with a byte-order mark, which reading drops")
    expect run_command(command, input: "id,n,name,p\nx,1,\u{feff}x,5\n")
      == refused(1, "line 2: a line would start with a byte-order mark, at which reading stops")
  })
}

fn rounded(count: Int, stdout: Str) -> CommandResult {
  CommandResult { stdout, stderr: "fortfmt: numbers rounded: {count}\n" }
}

test "write --round rounds each number to its descriptor, and counts those that changed"
    with scenarios {
  with_tool(() => {
    expect run_command(
      "write '(A4,3F5.1)' --round",
      input: "id,a,b,c\nBERN,12.600000000000001,-4.3999999999999995,12.34\n007,1.5,2,3.10\n",
    ) == rounded(3, "BERN 12.6 -4.4 12.3\n007   1.5  2.0  3.1\n")
    expect run_command(
      "write '(4F6.2,2I3)' --round --no-header",
      input: "1.005,-2.675,0.125,0.12499999999999999999,2.5,-0.5\n",
    ) == rounded(6, "  1.01 -2.68  0.13  0.12  3 -1\n")
    expect run_command(
      "write '(4F6.1,I3)' --round --no-header",
      input: "-0.04,-0.0,9.96,1e-30,-0.4\n",
    ) == rounded(4, "   0.0  -0.0  10.0   0.0  0\n")
    expect run_command(
      "write '(E11.3,ES10.2,EN12.2,G10.3,1PD10.2)' --round --no-header",
      input: "0.0012345,99960,12345.6,12.345,1235\n",
    ) == rounded(5, "  0.123E-02  1.00E+05   12.35E+03  12.3      1.24D+03\n")
    expect run_command(
      "write '(F5.1,2PF6.1)' --round --implied --no-header",
      input: "12.35,0.12345\n",
    ) == rounded(2, "  124   123\n")
    expect run_command("write '(1PG10.3,2PF6.1)' --round --no-header", input: "12.345,0.12345\n")
      == rounded(2, " 1.230E+01  12.3\n")
  })
}

test "only write rounds, and only with --round" with scenarios {
  with_tool(() => {
    expect run_command("write '(F5.1)'", input: "t\n12.34\n12.600000000000001\n")
      == refused(1, `line 3: t "12.600000000000001" can't be written exactly as F5.1`, "12.34\n")
    expect run_command("{each("read", "check", "explain")} '(F5.1)' --round").exit_code == 2
  })
}

test "what needs no rounding is written as it is without --round, with no note" with scenarios {
  with_tool(() => {
    expect run_command(
      "write '(A4,F5.3,F5.1,I2,L2,F4.1,E8.0)' --no-header {each("", "--round")}",
      input: "1.25,123.00,-0.000,2.0,T,<overflow>,1.25\n",
    ) == CommandResult { stdout: "1.25 123. -0.0 2 T****.125E+01\n" }
  })
}

test "a rounded number that doesn't fit is refused, and not rounded further" with scenarios {
  with_tool(() => {
    expect run_command("write '(I3)' --round", input: "height\n999.4\n999.5\n7\n") == refused(
      1,
      `line 3: height "999.5" rounds to 1000, which can't be written exactly as I3`,
      stdout: "999\n",
    )
    expect run_command("write '(F5.2)' --round", input: "t\n123.456\n123.004\n1234.567\n")
      == refused(
        1,
        `line 4: t "1234.567" rounds to 1234.57, which can't be written exactly as F5.2`,
        stdout: "12346\n12300\n",
      )
  })
}

test "rounding makes no measurement of a code, and no code of a measurement" with scenarios {
  with_tool(() => {
    command = "write '(F6.1,I2)' --round --missing t=-99.99,-99.9"
    expect run_command(command, input: "t,n\n-99.99,1\n-99.990,2\n,\n-99.98,4\n") == CommandResult {
      stdout: "-99.99 1\n-99.99 2\n-99.99  \n-100.0 4\n",
      stderr: lines([
        "fortfmt: numbers left blank, which Fortran reads as zero: 1 (see --missing)",
        "fortfmt: numbers rounded: 1",
      ]),
    }

    expect run_command("{command} {each("", "--implied")}", input: "t,n\n-99.94,1\n")
      == refused(1, `line 2: t "-99.94" rounds to -99.9, which can't be written exactly as F6.1`)
  })
}

test "fields that share columns have to agree once they're rounded" with scenarios {
  with_tool(() => {
    command = "write '(F4.1,T1,I2)' --round"
    expect run_command(command, input: "t,n\n12.96,12.96\n") == rounded(2, "13.0\n")
    expect run_command(command, input: "t,n\n12.96,12\n") == refused(
      1,
      `line 2: t "12.96" shares columns with a value that's spelled differently there`,
    )
  })
}

test "a lead is rounded too, and counted once for its block" with scenarios {
  with_tool(() => {
    command = "write '(I4,F5.1)' --lead '(A4,F6.2,I2)' --count n --round"
    header = "id,lat,n,year,t\n"
    expect run_command(
      command,
      input: "{header}BERN,46.9481,2,1901,8.25\nBERN,46.9481,2,1902,7.9\n",
    ) == rounded(2, "BERN 46.95 2\n1901  8.3\n1902  7.9\n")
    expect run_command(command, input: "{header}BERN,47,0.9999,1901,8\nGENF,46,-0.1,,\n")
      == rounded(2, "BERN 47.00 1\n1901  8.0\nGENF 46.00 0\n")
    expect run_command(command, input: "{header}BERN,46.948,2,1901,8\nBERN,46.949,2,1902,7\n")
      == refused(
        1,
        `line 3: lat "46.949" differs from "46.948" on line 2, whose block has only 1 of 2 records`,
      )
  })
}

test "a blank beside a header's name doesn't turn its code off" with scenarios {
  with_tool(() => {
    expect run_command(
      "write '(I4,2F7.1)' --missing t=-99.99 --round",
      input: "year,t_1, t_2\n1901,-99.99,-99.99\n",
    ) == CommandResult { stdout: "1901 -99.99 -99.99\n" }
    expect run_command(
      "write '(2F5.1)' --lead '(A4,I3)' --count n --names 'id,n,2(t)' --missing t=9999 --implied",
      input: "id, n,t_1\u{a0},\" t_2\"\nBERN,1,999.9,\n",
    ) == CommandResult { stdout: "BERN  1\n999.9 9999\n" }
  })
}

// Unicode's White_Space characters, but for CR and LF, which would end a header.
const spaces = " \t\u{b}\u{c}\u{85}\u{a0}\u{1680}\u{2000}\u{2001}\u{2002}\u{2003}\u{2004}\u{2005}"
  + "\u{2006}\u{2007}\u{2008}\u{2009}\u{200a}\u{2028}\u{2029}\u{202f}\u{205f}\u{3000}"

fn run_line(text: Str) -> CommandResult {
  (command, input) = text.cut('<')
  run_command(command, input: input else "")
}

// `template` is a command, and then any input after a <. Each ~ is a place for spaces. They're all
// tried at each place, and each is tried at all places, and none may change the answer.
fn expect_same_with_spaces(template: Str, exit_code: u8) {
  plain = run_line(template.replace("~", ""))
  expect plain.exit_code == exit_code
  for at, c in template.bytes {
    if c != '~' { continue }
    expect run_line("{template[..at]}{spaces}{template[at..]}".replace("~", "")) == plain
  }

  for space in spaces.chars { expect run_line(template.replace("~", "{space}")) == plain }
}

test "spaces around a name never change an answer" with scenarios {
  with_tool(() => {
    shape = "2F7.1 --lead 2I2 --missing '~t~,~b~=-99.99' --encoding {each("utf8", "latin1")}"
    names = "--names '~a~,~b~,~2~(~t~)~' --count '{each("~b~", "~a~..~b~")}'"
    rows = "~a~,\"~b~\",\"~t_1~\",~t_2~\n1,1,-99.99,\n"
    (template, exit_code) = each(
      ("explain {shape} {names}", 0),
      ("read {shape} {names} < 1 1\n -99.99   12.3\n", 0),
      ("check {shape} {names} < 1 1\n -99.99   12.3\n", 1),
      ("write {shape} {names} --round <{rows}", 0),
      ("write {shape} --count '~a~..~b~' --round <{rows}", 0),
      ("write {shape} --count b <~a~,~b~,~t_1~,~t_2~\n1,1,x,\n", 1),
    )
    expect_same_with_spaces(template, u8(exit_code))
  })
}

test "nor do they hide a mistake in the names" with scenarios {
  with_tool(() => {
    (template, exit_code) = each(
      ("explain 2I2 --names '~a~,~a~'", 2),
      ("explain 2I2 --names 'a,~'", 2),
      ("explain 2I2 --names 'a,b' --missing '~c~=9'", 2),
      ("explain I2 --lead I2 --names n,a --count '~a~'", 2),
      ("write I2 --lead 2I2 --count n <~n~,~n~,a\n", 2),
      ("write A2,I4 <a,~1950~\n", 1),
      ("write A2,I4 <a,~\n", 1),
    )
    expect_same_with_spaces(template, u8(exit_code))
  })
}

test "a pasted code doesn't come out as a measurement" with scenarios {
  with_tool(() => {
    expect run_command(
      "read '(I4,F5.1)' --names 'year,\u{a0}t' --missing 't=-99,\u{a0}-9999\u{202f}' --reasons",
      input: "1901  -99\n1902-9999\n1903  123\n",
    ) == CommandResult { stdout: "year,t\n1901,<missing -99>\n1902,<missing -9999>\n1903,12.3\n" }
    expect run_command("read '(I4,F5.1)' --missing \u{2212}9999", input: "1902-9999\n")
      == refused(2, "--missing: \"\u{2212}9999\" has a digit, so all of it has to be ASCII")
  })
}

test "spaces around a code never change an answer" with scenarios {
  with_tool(() => {
    options = "F5.1,A2 --names t,flag --encoding {each("utf8", "latin1")}"
    codes = "--missing '~-9999~,~M~' --missing 't=~-99.0~'"
    records = "-9999M\n-99.0 x\n  -99\n"
    (template, exit_code) = each(
      ("explain {options} {codes}", 0),
      ("read {options} {codes} --reasons <{records}", 0),
      ("check {options} {codes} <{records}", 1),
      ("write {options} {codes} <t,flag\n,M\n<missing -99.0>,\n", 0),
      ("read {options} --missing '-9,~'", 2),
      ("read {options} --missing '~-99 -9~'", 2),
    )
    expect_same_with_spaces(template, u8(exit_code))
  })
}

test "every command refuses a code that has both a digit and more than ASCII" with scenarios {
  with_tool(() => {
    options = "{each("read", "write", "check", "explain")} I4 --names é --missing"
    prefix = each("", "é=M,")

    // Minus signs and dashes, spaces that are inside or have no width, and other scripts' digits.
    pasted = ["\u{2212}99", "\u{2013}9.9", "9\u{202f}999", "\u{200b}-99", "99\u{feff}", "-９９"]
    for code in pasted[..] + ["9°", "\u{2212}99 \u{2212}9", "é 9x"] {
      result = run_command("{options}='{prefix}{code}'")
      expect result.exit_code == 2 and result.stdout == "" and result.stderr.contains("ASCII")
    }

    for code in ["\u{2014}", "NO\u{a0}DATA", "m²", "é,9", "t:-99"] {
      result = run_command("{options}='{prefix}{code}'")
      expect result.exit_code == 0 and result.stderr == ""
    }
  })
}

fn stray(line: Int, name: Str, stdout: Str = "") -> CommandResult {
  advice = "as if two files were joined here, so remove it"
  refused(1, "line {line}: the line starts with {name}, {advice}", stdout)
}

test "joined files don't give wrong numbers" with scenarios {
  with_tool(() => {
    expect run_command(
      "read '(A8,I4,F5.1,A1)' --names id,year,t,flag --ignore truncated --ignore extra",
      input: "BERN    1901  123 \r\n\u{1a}GENF    1902  456 \r\n\u{1a}",
    ) == stray(2, "a Ctrl-Z", stdout: "id,year,t,flag\nBERN,1901,12.3,\n")
    expect run_command("write '(A8,I4)'", input: "id,year\nBERN,1901\n\u{feff}GENF,1902\n")
      == refused(
        1,
        "line 3: a line would start with a byte-order mark, at which reading stops",
        stdout: "BERN    1901\n",
      )
  })
}

// A block, whose lead and record each have a line that the format skips whole, after a title.
const joined_lines: List<Text> = ["TITLE", "AB", "--", " 1", "--", " 5", "CD"]
const joined_options = "'(2X/I2/A2)' --lead '(A2/2X/I2)' --count field_2"

test "read and check stop at just the lines that have a field and start with a stray"
    with scenarios {
  with_tool(() => {
    (text, name) = each(("\u{1a}", "a Ctrl-Z"), ("\u{feff}", "a byte-order mark"))
    command = each(
      "read --no-header --ignore truncated --ignore extra",
      "check --summary {Hazard.all.map(hazard => "--ignore {hazard.name}").join(" ")}",
    )
    arguments = "{command} {joined_options} --skip 1 --encoding {each("utf8", "latin1")}"
    for at, line in joined_lines {
      var texts = copy joined_lines
      texts[at] = "{text}{line}"
      whole = run_command(arguments, input: texts.join("\n"))
      if line == "TITLE" or line == "--" {
        expect whole.exit_code == 0
          and whole.stdout == run_command(arguments, input: joined_lines.join("\n")).stdout
      } else {
        // It comes before a bad count, an unreadable field and a file that ends too soon.
        expect whole == stray(at + 1, name)
        expect run_command(arguments, input: texts[..at + 1].join("\n")) == whole
      }
    }
  })
}

test "write refuses just the rows that would start a line with a stray" with scenarios {
  with_tool(() => {
    (encoding, text) =
      each(("utf8", "\u{1a}"), ("utf8", "\u{feff}"), ("latin1", "\u{1a}"), ("latin1", "ï»¿"))
    (format, row, is_refused) = each(
      ("A4,A4", "~,x", true),
      ("A4/A4", "x,~x", true),
      ("T5,A4,T1,A4", "x,~", true),
      ("A4/'~',A4", "x,x", true),
      ("A4 --lead A4,I1", "~,1,x", true),
      ("A4 --lead A4,I1", "x,1,~", true),
      ("A4,A4", "x~,~", false),
      ("A4,A4", " ~,x", false),
      ("1X,A4/1X,A4", "~,~", false),
      ("A4/'~'/A4", "x,x", false),
    )
    (record, lead) = format.replace("~", text).cut(' ')
    names = if lead is some(option) { "id,n,a {option} --count n" } else { "a,b" }
    options = "\"{record}\" --encoding {encoding} --names {names}"
    rows = "{names.cut(' ').0}\n{row.replace("~", text)}\n"
    written = run_command("write {options}", input: rows)
    expect written.exit_code == (if is_refused { 1 } else { 0 })
    expect written.stdout.is_empty() == is_refused
    if not is_refused and text != "ï»¿" {
      again = run_command("read {options}", input: written.stdout)
      expect csv.rows(again.stdout, ',') == csv.rows(rows, ',')
    }
  })
}

test "an empty integer doesn't get a code that Fortran can't read" with scenarios {
  with_tool(() => {
    expect run_command("write I6 --missing -99.9,-9999", input: "days\n\n")
      == CommandResult { stdout: " -9999\n" }
    expect run_command(
      "write '(I4,I6,F6.1,I6)' --missing -99.9 --missing days=-9999",
      input: "year,days,t,n\n1901,,,\n",
    )
      == CommandResult {
        stdout: "1901 -9999 -99.9      \n",
        stderr: "fortfmt: numbers left blank, which Fortran reads as zero: 1 (see --missing)\n",
      }
  })
}

test "check flags what the opening mark shifts, and what a final Ctrl-Z touches" with scenarios {
  with_tool(() => {
    expect run_command("check '(I5,F5.1)' --summary", input: "\u{feff} 1901 12.3\n 1902  4.5\u{1a}")
      == CommandResult {
        exit_code: 1,
        stdout: lines([
          "3 of 4 values flagged",
          "1  touching  no blank separates the value from its neighbor",
          "2  shifted   splitting puts another word, or none, in this value's place",
        ]),
      }
  })
}

// Returns what check says, without the columns, which differ between the formats that are compared.
fn verdicts(format: Str, input: Str) -> List<Text> {
  run_command("check {format}", input: input).stdout.lines().map(line => {
    (name, rest) = line.cut('(')
    "{name}{rest?.cut(')').1 else ""}"
  })
}

test "splitting sees the opening mark and final Ctrl-Zs as it does text in skipped columns"
    with scenarios {
  with_tool(() => {
    format = each("I2,A2", "A3,I1", "1X,A3", "A1,A2,A1")
    (start, end) = each(("\u{feff}", ""), ("", "\u{1a}"), ("\u{feff}", "\u{1a}\u{1a}"))
    keys = [" ", "1", "\u{b}"]
    for n in 0..3.pow(4) {
      input = start + List.filled_by(4, place => keys[n / 3.pow(place) % 3]).join("") + end

      // Here the same bytes are in columns that the format skips. U+2060 is as long as the mark.
      skipping = "{if start == "" { "" } else { "3X," }}{format},2X"
      same_size = input.replace("\u{feff}", "\u{2060}") + "\n"
      expect verdicts(format, input).map(line => line.replace("\u{feff}", "\u{2060}"))
        == verdicts(skipping, same_size)
    }
  })
}

test "a final Ctrl-Z touches a value whose line ends inside its field" with scenarios {
  with_tool(() => {
    (format, line, hazards) = each(
      ("A8", "BERN", "touching"),
      ("A8", "BERN ", ""),
      ("A8", "BERN\r", "split"),
      ("F6.1", " 4.5", "touching, truncated"),
      ("F4.1,2X", " 4.5 ", ""),
      ("F4.1", " 4.5\n", ""),
      ("F4.1/", " 4.5", "touching"),
      ("F4.1/", " 4.5\nx", ""),
    )
    report = run_command("check {format} --ignore extra", input: "{line}\u{1a}").stdout
    expect (report.cut_text("\": ").1?.cut_text(" (").0 else "") == hazards
  })
}

test "the opening mark only bears on the file's first line" with scenarios {
  with_tool(() => {
    expect run_command("check {each("I5 --skip 1", "4X/I5")}", input: "\u{feff}YEAR\n 1901\n")
      == CommandResult { stdout: "0 of 1 value flagged\n" }
  })
}

test "a file's last lead may lack a line that holds no value" with scenarios {
  with_tool(() => {
    options = "'(I3)' --lead '(I3/)' --count field_1"
    input = "  1\n\n  5\n  0\n"
    expect run_command("read {options}", input: input)
      == CommandResult { stdout: "field_1,field_2\n1,5\n0,\n" }
    expect run_command("check {options}", input: input)
      == CommandResult { stdout: "0 of 3 values flagged\n" }
  })
}

test "check sees the opening mark in a lead, and a final Ctrl-Z in a record" with scenarios {
  with_tool(() => {
    expect run_command(
      "check '(I4,F5.1)' --lead '(A4,I3)' --count n --names id,n,p,t",
      input: "\u{feff}BERN  2\n 850 12.3\n 700  4.5\u{1a}",
    )
      == CommandResult {
        exit_code: 1,
        stdout: lines([
          "line 1: id (columns 1-4) \"BERN\": touching (splitting gives \"\u{feff}BERN\")",
          "line 3: t (columns 5-9) \"  4.5\": touching (it's 4.5, and splitting gives \"4.5\u{fffd}\")",
          "2 of 6 values flagged",
          "2  touching  no blank separates the value from its neighbor",
        ]),
      }
  })
}

test "write fills empty cells and rounds the others in one run" with scenarios {
  with_tool(() => {
    expect run_command(
      "write '(I6,F6.1)' --missing -99.9,-9999 --round",
      input: "n,t\n,12.35\n2.5,\n1,-99.94\n",
    )
      == refused(
        1,
        `line 4: t "-99.94" rounds to -99.9, which can't be written exactly as F6.1`,
        stdout: " -9999  12.4\n     3 -99.9\n",
      )
  })
}

test "of several mistakes in the options, each command reports the first that it can see"
    with scenarios {
  with_tool(() => {
    options = "I2 --lead I2 --count x --names n,t"
    unknown = refused(2, `--missing: no value is named "y"`)
    malformed = refused(2, "--missing: a code is empty")
    command = each("read", "check", "explain")
    expect run_command("{command} {options} --missing y=9 --missing t=") == unknown
    expect run_command("{command} {options} --missing t= --missing y=9") == malformed

    // write only looks for a code's names once it has read the header.
    expect run_command("write {options} --missing y=9 --missing t=") == malformed
    expect run_command("write {options} --missing y=9").stderr.starts_with("fortfmt: --count")
    expect run_command("write I2 --lead I2 --count x --missing y=9", input: "n,t\n") == unknown
    expect run_command("write I2 --names t --missing y=9") == CommandResult {}
  })
}
