// Tests of byte-order marks and Ctrl-Zs: at a file's two ends, and as strays.
import csv
import server/scenarios { CommandResult, run_command }
import /src/hazards { Hazard }
import /src/main { lines, refused, with_tool }

fn stray(line: Int, name: Str, stdout: Str = "") -> CommandResult {
  advice = "as if two files were joined here, so remove it"
  refused(1, "line {line}: the line starts with {name}, {advice}", stdout)
}

// A block, whose lead and record each have a line that the format skips whole, after a title.
const joined_lines: List<Text> = ["TITLE", "AB", "--", " 1", "--", " 5", "CD"]
const joined_options = "'(2X/I2/A2)' --lead '(A2/2X/I2)' --count field_2"

// Returns what check says, without the columns, which differ between the formats that are compared.
fn verdicts(format: Str, input: Str) -> List<Text> {
  run_command("check {format}", input: input).stdout.lines().map(line => {
    (name, rest) = line.cut('(')
    "{name}{rest?.cut(')').1 else ""}"
  })
}

// Commands whose answers don't show what splitting makes of a final Ctrl-Z, each with the number of
// lines that it skips.
const readers: List<(Text, Int)> = [
  ("read A2,I1", 0),
  ("read A2/A2 --skip 1", 1),
  ("check A2,I1 --summary --ignore touching --ignore shifted", 0),
]

// Returns every file that has `size` of these keys after `start`, and doesn't end in a Ctrl-Z.
fn short_files(size: Int, start: Str) -> List<Text> {
  keys = ["A", "\u{1a}", "\r", "\n"]
  List
    .filled_by(4.pow(size), n => {
      start + List.filled_by(size, place => keys[n / 4.pow(place) % 4]).join("")
    })
    .filter(file => not file.ends_with("\u{1a}"))
}

// Returns the place, from 0, of the first line that isn't skipped and starts with a Ctrl-Z.
fn first_stray_line(text: Str, skip: Int) -> Int? {
  skip + try text.split('\n').list()[skip..].find_where(line => line.starts_with("\u{1a}"))
}

fn as_ctrl_y(text: Str) -> Text { text.replace("\u{1a}", "\u{19}") }

test "a DOS end-of-file mark doesn't make a row" with scenarios {
  with_tool(() => {
    expect run_command(
      "read '(A4,F5.1)' --names id,t",
      input: "BERN  123\r\nGENF  -45\r\n\u{1a}\u{1a}",
    ) == CommandResult { stdout: "id,t\nBERN,12.3\nGENF,-4.5\n" }
  })
}

test "final Ctrl-Zs change no answer, but for what they touch or shift in check" with scenarios {
  with_tool(() => {
    (command, _) = each(readers)
    for file in short_files(each(0..=3), start: each("", "\u{feff}")) {
      expected = run_command(command, input: file)
      for count in 1..=5 {
        expect run_command(command, input: file + "\u{1a}".repeat(count)) == expected
      }
    }
  })
}

test "a Ctrl-Z that neither ends the file nor starts a line is data, like Ctrl-Y" with scenarios {
  with_tool(() => {
    (command, skip) = each(readers + [("check A2,I1", 0)])
    start = each("", "\u{feff}")
    for file in short_files(each(0..=3), start) {
      if first_stray_line(file.trim_prefix(start), skip) is not none { continue }

      var found = run_command(command, input: file)
      found.stdout = as_ctrl_y(found.stdout)
      expect found == run_command(command, input: as_ctrl_y(file))
    }
  })
}

test "a Ctrl-Z that starts a line stops read and check, after what comes before it" with scenarios {
  with_tool(() => {
    (command, skip) = each(readers + [("check A2,I1", 0)])
    start = each("", "\u{feff}")
    for file in short_files(each(2, 3), start) {
      at = first_stray_line(file.trim_prefix(start), skip) else continue
      before = lines(file.split('\n').list()[..at])

      // That's all that the lines before it would print by themselves, but for check's summary.
      printed = run_command(command, input: as_ctrl_y(before)).stdout
        .lines()
        .filter(text => command.starts_with("read") or text.starts_with("line "))
      var found = run_command(command, input: file)
      found.stdout = as_ctrl_y(found.stdout)
      expect found == stray(at + 1, "a Ctrl-Z", stdout: lines(printed))
    }
  })
}

test "joined files don't give wrong numbers" with scenarios {
  with_tool(() => {
    expect run_command(
      "read '(A8,I4,F5.1,A1)' --names id,year,t,flag --ignore truncated --ignore extra",
      input: "BERN    1901  123 \r\n\u{1a}GENF    1902  456 \r\n\u{1a}",
    ) == stray(2, "a Ctrl-Z", stdout: "id,year,t,flag\nBERN,1901,12.3,\n")
    expect run_command("write '(A8,I4)'", input: "id,year\nBERN,1901\n\u{feff}GENF,1902\n")
      == refused(
        1,
        "line 3: a line would start with a byte-order mark, at which reading stops",
        stdout: "BERN    1901\n",
      )
  })
}

test "read and check stop at just the lines that have a field and start with a stray"
    with scenarios {
  with_tool(() => {
    (text, name) = each(("\u{1a}", "a Ctrl-Z"), ("\u{feff}", "a byte-order mark"))
    command = each(
      "read --no-header --ignore truncated --ignore extra",
      "check --summary {Hazard.all.map(hazard => "--ignore {hazard.name}").join(" ")}",
    )
    arguments = "{command} {joined_options} --skip 1 --encoding {each("utf8", "latin1")}"
    for at, line in joined_lines {
      var texts = copy joined_lines
      texts[at] = "{text}{line}"
      whole = run_command(arguments, input: texts.join("\n"))
      if line == "TITLE" or line == "--" {
        expect whole.exit_code == 0
          and whole.stdout == run_command(arguments, input: joined_lines.join("\n")).stdout
      } else {
        // It comes before a bad count, an unreadable field and a file that ends too soon.
        expect whole == stray(at + 1, name)
        expect run_command(arguments, input: texts[..at + 1].join("\n")) == whole
      }
    }
  })
}

test "write doesn't start a file with bytes that read drops as a byte-order mark" with scenarios {
  with_tool(() => {
    message = "the record would start with a byte-order mark, which reading drops"
    expect run_command("write A4,2I4", input: "a,b,c\n\u{feff}x,1234,5678\n")
      == refused(1, "line 2: {message}")
    expect run_command("write A4 --no-header --encoding latin1", input: "ï»¿x\n")
      == refused(1, "line 1: {message}")
    expect run_command("write \"'\u{feff}'/A4\"", input: "a\nx\n")
      == refused(1, "line 2: {message}")
    expect run_command("write \"('\u{feff}'/A4)\"", input: "id\nBERN\n")
      == refused(1, "line 2: {message}")
    expect run_command("write A4", input: "a\nx\nx\u{feff}\n")
      == CommandResult { stdout: "x   \nx\u{feff}\n" }
  })
}

test "write refuses just the rows that would start a line with a stray" with scenarios {
  with_tool(() => {
    (encoding, text) =
      each(("utf8", "\u{1a}"), ("utf8", "\u{feff}"), ("latin1", "\u{1a}"), ("latin1", "ï»¿"))
    (format, row, is_refused) = each(
      ("A4,A4", "~,x", true),
      ("A4/A4", "x,~x", true),
      ("T5,A4,T1,A4", "x,~", true),
      ("A4/'~',A4", "x,x", true),
      ("A4 --lead A4,I1", "~,1,x", true),
      ("A4 --lead A4,I1", "x,1,~", true),
      ("A4,A4", "x~,~", false),
      ("A4,A4", " ~,x", false),
      ("1X,A4/1X,A4", "~,~", false),
      ("A4/'~'/A4", "x,x", false),
    )
    (record, lead) = format.replace("~", text).cut(' ')
    names = if lead is some(option) { "id,n,a {option} --count n" } else { "a,b" }
    options = "\"{record}\" --encoding {encoding} --names {names}"
    rows = "{names.cut(' ').0}\n{row.replace("~", text)}\n"
    written = run_command("write {options}", input: rows)
    expect written.exit_code == (if is_refused { 1 } else { 0 })
    expect written.stdout.is_empty() == is_refused
    if not is_refused and text != "ï»¿" {
      again = run_command("read {options}", input: written.stdout)
      expect csv.rows(again.stdout, ',') == csv.rows(rows, ',')
    }
  })
}

test "check flags what the opening mark shifts, and what a final Ctrl-Z touches" with scenarios {
  with_tool(() => {
    expect run_command("check '(I5,F5.1)' --summary", input: "\u{feff} 1901 12.3\n 1902  4.5\u{1a}")
      == CommandResult {
        exit_code: 1,
        stdout: lines([
          "3 of 4 values flagged",
          "1  touching  no blank separates the value from its neighbor",
          "2  shifted   splitting puts another word, or none, in this value's place",
        ]),
      }
  })
}

test "check sees the opening mark in a lead, and a final Ctrl-Z in a record" with scenarios {
  with_tool(() => {
    expect run_command(
      "check '(I4,F5.1)' --lead '(A4,I3)' --count n --names id,n,p,t",
      input: "\u{feff}BERN  2\n 850 12.3\n 700  4.5\u{1a}",
    )
      == CommandResult {
        exit_code: 1,
        stdout: lines([
          "line 1: id (columns 1-4) \"BERN\": touching (splitting gives \"\u{feff}BERN\")",
          "line 3: t (columns 5-9) \"  4.5\": touching (it's 4.5, and splitting gives \"4.5\u{fffd}\")",
          "2 of 6 values flagged",
          "2  touching  no blank separates the value from its neighbor",
        ]),
      }
  })
}

test "splitting sees the opening mark and final Ctrl-Zs as it does text in skipped columns"
    with scenarios {
  with_tool(() => {
    format = each("I2,A2", "A3,I1", "1X,A3", "A1,A2,A1")
    (start, end) = each(("\u{feff}", ""), ("", "\u{1a}"), ("\u{feff}", "\u{1a}\u{1a}"))
    keys = [" ", "1", "\u{b}"]
    for n in 0..3.pow(4) {
      input = start + List.filled_by(4, place => keys[n / 3.pow(place) % 3]).join("") + end

      // Here the same bytes are in columns that the format skips. U+2060 is as long as the mark.
      skipping = "{if start == "" { "" } else { "3X," }}{format},2X"
      same_size = input.replace("\u{feff}", "\u{2060}") + "\n"
      expect verdicts(format, input).map(line => line.replace("\u{feff}", "\u{2060}"))
        == verdicts(skipping, same_size)
    }
  })
}

test "a final Ctrl-Z touches a value whose line ends inside its field" with scenarios {
  with_tool(() => {
    (format, line, hazards) = each(
      ("A8", "BERN", "touching"),
      ("A8", "BERN ", ""),
      ("A8", "BERN\r", "split"),
      ("F6.1", " 4.5", "touching, truncated"),
      ("F4.1,2X", " 4.5 ", ""),
      ("F4.1", " 4.5\n", ""),
      ("F4.1/", " 4.5", "touching"),
      ("F4.1/", " 4.5\nx", ""),
    )
    report = run_command("check {format} --ignore extra", input: "{line}\u{1a}").stdout
    expect (report.cut_text("\": ").1?.cut_text(" (").0 else "") == hazards
  })
}

test "the opening mark only bears on the file's first line" with scenarios {
  with_tool(() => {
    expect run_command("check {each("I5 --skip 1", "4X/I5")}", input: "\u{feff}YEAR\n 1901\n")
      == CommandResult { stdout: "0 of 1 value flagged\n" }
  })
}
