// Tests of files in blocks, with --lead and --count.
import server/scenarios { CommandResult, run_command }
import /src/hazards { Hazard }
import /src/main { lines, refused, with_tool }

test "explain lists the lead's values first" with scenarios {
  with_tool(() => {
    expect run_command(
      "explain '(I4,(2F5.1))' --lead '(A8/I3)' --count n --values 4 --names 'id,n,p,3(t)' --missing t=-9999"
    )
      == CommandResult {
        stdout: lines([
          "name  line  columns  descriptor  missing",
          "id    L1    1-8      A8",
          "n     L2    1-3      I3",
          "p     1     1-4      I4",
          "t_1   1     5-9      F5.1        -9999",
          "t_2   1     10-14    F5.1        -9999",
          "t_3   2     1-5      F5.1        -9999",
        ]),
      }
  })
}

test "default names and codes cover the whole row, but the lead's modes don't" with scenarios {
  with_tool(() => {
    expect run_command(
      "explain F5.1 --lead \"BZ,1P,'°',I2\" --count field_1 --encoding latin1 --missing field=9 --missing field_1=M"
    )
      == CommandResult {
        stdout: lines([
          "name     line  columns  descriptor  missing",
          "field_1  L1    2-3      BZ,I2       9,M",
          "field_2  1     1-5      F5.1        9",
        ]),
      }
  })
}

test "a mistake in --lead or --count exits with 2" with scenarios {
  with_tool(() => {
    command = "{each("read", "write", "check", "explain")} I4"
    expect run_command("{command} {each("--lead I2", "--count field_1")}")
      == refused(2, "--lead and --count have to be given together (see --help)")
    expect run_command("{command} --lead I2,A --count n")
      == refused(2, "--lead: at character 5: expected a width")
    expect run_command("{command} --lead 2X --count n")
      == refused(2, "--lead: it has no descriptor that holds a value")
    expect run_command("{command} --lead I2 --count n --names n")
      == refused(2, "--names: the row has 2 values, and only 1 got a name")
    expect run_command("{command} --lead I2 --count year --names n,year") == refused(
      2,
      `--count: "year" has to name one of the lead's I fields, or two as in first..last`,
    )
  })
}

test "read puts each block's lead in front of its records" with scenarios {
  with_tool(() => {
    expect run_command(
      "read '(I4,3F5.1)' --lead '(I6,1X,A9,2I5)' --count first..last --names 'id,name,first,last,year,3(t)' --missing t=-9999 --skip 1",
      input: lines([
        "MONTHLY MEANS",
        " 10010 JAN MAYEN 1921 1922",
        "1921  -44  -71-9999",
        "1922   -9 -1.5   12",
        " 66300 BERN      1901 1901",
        "1901  123-1045    0",
      ]),
    )
      == CommandResult {
        stdout: lines([
          "id,name,first,last,year,t_1,t_2,t_3",
          "10010,JAN MAYEN,1921,1922,1921,-4.4,-7.1,",
          "10010,JAN MAYEN,1921,1922,1922,-0.9,-1.5,1.2",
          "66300,BERN,1901,1901,1901,12.3,-104.5,0.0",
        ]),
        stderr: "fortfmt: cells left empty: 1 missing\n",
      }
  })
}

test "a blank line in a block is a record, and a block of no records has a row" with scenarios {
  with_tool(() => {
    expect run_command(
      "read '(I4,F5.1)' --lead '(A4/I2,1P,F4.0)' --count field_2 --reasons",
      input: "BERN\n 2  15\n 850  123\n\nGENF\n 0\nSION\n 1  20\n 700*****\n\n\n\n",
    )
      == CommandResult {
        stdout: lines([
          "field_1,field_2,field_3,field_4,field_5",
          "BERN,2,1.5,850,12.3",
          "BERN,2,1.5,<blank>,<blank>",
          "GENF,0,<blank>,,",
          "SION,1,2.0,700,<overflow>",
        ]),
      }
  })
}

test "a file's last lead may lack a line that holds no value" with scenarios {
  with_tool(() => {
    options = "'(I3)' --lead '(I3/)' --count field_1"
    input = "  1\n\n  5\n  0\n"
    expect run_command("read {options}", input: input)
      == CommandResult { stdout: "field_1,field_2\n1,5\n0,\n" }
    expect run_command("check {options}", input: input)
      == CommandResult { stdout: "0 of 3 values flagged\n" }
  })
}

test "read stops at a bad count or a short block, whatever is ignored" with scenarios {
  with_tool(() => {
    ignored = each("", "--ignore truncated --ignore extra")
    command = "read '(I4,F5.1)' --lead '(A4,I3)' --count n --names id,n,p,t {ignored}"
    (before, rows) = ("BERN  1\n 850  123\n", "id,n,p,t\nBERN,1,850,12.3\n")
    expect run_command(command, input: "{before}GENF  3\n 850   45\n 700  -12\n") == refused(
      1,
      "line 3: the file ends after 2 of 3 records in this block",
      stdout: "{rows}GENF,3,850,4.5\nGENF,3,700,-1.2\n",
    )
    expect run_command("{command} --missing 999", input: "{before}GENF999\n 850   45\n")
      == refused(1, `line 3: the count needs n (columns 5-7) "999", which is missing`, rows)
    expect run_command(command, input: "{before}GENF -1\n")
      == refused(1, "line 3: the count is -1, which is negative", rows)
    expect run_command(command, input: "{before}\n\nGENF  0\n")
      == refused(1, `line 3: the count needs n (columns 5-7) "", which is blank`, rows)
    expect run_command("{command} --skip 1 --no-header", input: "BERN  0\rGENF  0\r").stderr
      .contains("CR")
  })
}

test "a lead is held to a record's rules, and noted once for its block" with scenarios {
  with_tool(() => {
    command = "read I2 --lead I2/A2,I2,I3 --count n --names x,id,y,n,p --no-header"
    (lead, message) = each(
      (" ?\nAB 1  0", `line 1: x (columns 1-2) " ?" can't be read as I2`),
      (
        " 1\nAB 1 0",
        `line 2: n (columns 5-7) " 0" is cut short, so mend the line or give --ignore truncated`,
      ),
      (
        " 1 x\nAB 1  0",
        "line 1: there's text past column 2, so check the format and the encoding, or give --ignore extra",
      ),
    )
    expect run_command(command, input: lead) == refused(1, message)
    expect run_command(
      "{command} --ignore truncated --ignore extra --missing -9",
      input: "** x\n\",-9 2\n 1\n 2\n\n   1  0\n\u{1a}",
    )
      == CommandResult {
        stdout: ",\"\"\",\",,2,1\n,\"\"\",\",,2,2\n,,1,0,\n",
        stderr: lines([
          "fortfmt: cells left empty: 1 blank, 1 overflowed, 1 missing",
          "fortfmt: numbers cut short by the end of their line: 1",
          "fortfmt: lines with text past the format's last column: 1",
        ]),
      }
  })
}

test "check flags a lead's values at their own lines, once for the block" with scenarios {
  with_tool(() => {
    expect run_command(
      "check '(I4,F5.1)' --lead '(A8,I3)' --count n --names id,n,p,t",
      input: "SAN JOSE  2\n 850 12.3\n 700-10.5\nBERN      0\n",
    )
      == CommandResult {
        exit_code: 1,
        stdout: lines([
          `line 1: id (columns 1-8) "SAN JOSE": split (splitting gives "SAN")`,
          `line 1: n (columns 9-11) "  2": shifted (it's 2, and splitting gives "JOSE")`,
          `line 3: p (columns 1-4) " 700": touching (it's 700, and splitting gives "700-10.5")`,
          `line 3: t (columns 5-9) "-10.5": touching (it's -10.5, and splitting gives nothing)`,
          "4 of 8 values flagged",
          "2  touching  no blank separates the value from its neighbor",
          "1  split     a blank inside the value makes two words of it",
          "1  shifted   splitting puts another word, or none, in this value's place",
        ]),
      }
  })
}

test "check stops at a bad count or a short block, whatever is ignored" with scenarios {
  with_tool(() => {
    ignored =
      Hazard.all.filter(hazard => hazard is not :extra).map(hazard => "--ignore {hazard.name}")
    command = "check I2 --lead A2/I2 --count n --names id,n,p {ignored.join(" ")}"
    before = "AB\n 1 x\n 5\n"
    flagged = "line 2: \"x\" after column 2: extra\n"
    expect run_command(command, input: "{before}CD\n** x\n")
      == refused(1, `line 4: the count needs n (columns 1-2) "**", which is overflowed`, flagged)
    expect run_command(command, input: "{before}CD\n 2\n 6\n")
      == refused(1, "line 4: the file ends after 1 of 2 records in this block", flagged)
    expect run_command(command, input: "{before}CD\n")
      == refused(1, "line 4: the file ends after 1 of this lead's 2 lines", flagged)
  })
}

test "write takes each block's count from its first row" with scenarios {
  with_tool(() => {
    expect run_command(
      "write '(I4,F5.1)' --lead '(A4,I3)' --count n --missing t=-9999 --implied",
      input: "id,n,p,t\nBERN,2,850,12.3\nBERN,2,700,\nGENF,0,,\nSION,1,850,4.5\nSION,1,850,-1.2\n",
    )
      == CommandResult {
        stdout: "BERN  2\n 850  123\n 700-9999\nGENF  0\nSION  1\n 850   45\nSION  1\n 850  -12\n",
      }

    expect run_command(
      "write I2 --lead I2/I2 --count field_2 --no-header",
      input: ",2.0,1\n\n,2.0,2\n,-0, \n",
    )
      == CommandResult {
        stdout: "  \n 2\n 1\n 2\n  \n-0\n",
        stderr: "fortfmt: numbers left blank, which Fortran reads as zero: 2 (see --missing)\n",
      }
  })
}

test "write notices a year that a block lacks" with scenarios {
  with_tool(() => {
    expect run_command("write '(I4,F5.1)' --lead '(A4,2I5)' --count first..last", input: lines([
      "id,first,last,year,t",
      "BERN,1901,1901,1901,12.3",
      "GENF,1901,1903,1901,4.5",
      "GENF,1901,1903,1903,5.0",
      "SION,1901,1901,1901,6.1",
    ]))
      == refused(
        1,
        `line 5: id "SION" differs from "GENF" on line 3, whose block has only 2 of 3 records`,
        stdout: "BERN 1901 1901\n1901 12.3\n",
      )
  })
}

test "write prints nothing of the block in which it stops" with scenarios {
  with_tool(() => {
    needs = "line 3: the count needs n (columns 2-3)"
    (rows, message) = each(
      ("B,-1,1", "line 3: the count is -1, which is negative"),
      ("B,<blank>,1", "{needs} \"  \", which is blank"),
      ("B,<overflow>,1", "{needs} \"**\", which is overflowed"),
      ("B,99,1", "{needs} \"99\", which is missing"),
      ("B,,1", "{needs} \"99\", which is missing"),
      ("B,1.5,1", `line 3: n "1.5" can't be written exactly as I2`),
      ("B,0,0", `line 3: p "0" would be lost, since the count is 0`),
      ("B,0,<blank>", `line 3: p "<blank>" would be lost, since the count is 0`),
      (
        "B,2,1\nB,02,2",
        `line 4: n "02" differs from "2" on line 3, whose block has only 1 of 2 records`,
      ),
      (
        "B,2,1\nB ,2,2",
        `line 4: id "B " differs from "B" on line 3, whose block has only 1 of 2 records`,
      ),
      ("B,2,1\nB,2,x", `line 4: p "x" can't be written exactly as I2`),
      ("B,2,1\nB,2", "line 4: the row has 2 cells, and a record with its lead has 3"),
      ("B,3,1\nB,3,2", "line 3: the CSV ends after 2 of 3 records in this block"),
    )
    expect run_command(
      "write I2 --lead A1,I2 --count n --missing 99",
      input: "id,n,p\nA,1,5\n{rows}\n",
    ) == refused(1, message, stdout: "A 1\n 5\n")
  })
}

test "write's rules for the start of the CSV and of the file cover the lead" with scenarios {
  with_tool(() => {
    command = "write A4,I2 --lead A4,I2 --count n"
    expect run_command(command, input: each("id,1,name,p\n", "id,n,name,850\n"))
      == refused(1, "line 1: this looks like data, so give --no-header or --names")
    expect run_command(command, input: "id,m,name,n\n").exit_code == 2
    expect run_command(command) == CommandResult {}
    expect run_command(command, input: "id,n,name,p\n\u{feff}x,0,,\n")
      == refused(1, "line 2: the record would start with a byte-order mark, which reading drops")
    expect run_command(command, input: "id,n,name,p\nx,1,\u{feff}x,5\n")
      == refused(1, "line 2: a line would start with a byte-order mark, at which reading stops")
  })
}
