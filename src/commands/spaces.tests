// Tests of spaces around names and codes.
import server/scenarios { CommandResult, run_command }
import /src/main { with_tool }

// Unicode's White_Space characters, but for CR and LF, which would end a header.
const spaces = " \t\u{b}\u{c}\u{85}\u{a0}\u{1680}\u{2000}\u{2001}\u{2002}\u{2003}\u{2004}\u{2005}"
  + "\u{2006}\u{2007}\u{2008}\u{2009}\u{200a}\u{2028}\u{2029}\u{202f}\u{205f}\u{3000}"

fn run_line(text: Str) -> CommandResult {
  (command, input) = text.cut('<')
  run_command(command, input: input else "")
}

// `template` is a command, and then any input after a <. Each ~ is a place for spaces. They're all
// tried at each place, and each is tried at all places, and none may change the answer.
fn expect_same_with_spaces(template: Str, exit_code: u8) {
  plain = run_line(template.replace("~", ""))
  expect plain.exit_code == exit_code
  for at, c in template.bytes {
    if c != '~' { continue }
    expect run_line("{template[..at]}{spaces}{template[at..]}".replace("~", "")) == plain
  }

  for space in spaces.chars { expect run_line(template.replace("~", "{space}")) == plain }
}

test "a blank beside a header's name doesn't turn its code off" with scenarios {
  with_tool(() => {
    expect run_command(
      "write '(I4,2F7.1)' --missing t=-99.99 --round",
      input: "year,t_1, t_2\n1901,-99.99,-99.99\n",
    ) == CommandResult { stdout: "1901 -99.99 -99.99\n" }
    expect run_command(
      "write '(2F5.1)' --lead '(A4,I3)' --count n --names 'id,n,2(t)' --missing t=9999 --implied",
      input: "id, n,t_1\u{a0},\" t_2\"\nBERN,1,999.9,\n",
    ) == CommandResult { stdout: "BERN  1\n999.9 9999\n" }
  })
}

test "spaces around a name never change an answer" with scenarios {
  with_tool(() => {
    shape = "2F7.1 --lead 2I2 --missing '~t~,~b~=-99.99' --encoding {each("utf8", "latin1")}"
    names = "--names '~a~,~b~,~2~(~t~)~' --count '{each("~b~", "~a~..~b~")}'"
    rows = "~a~,\"~b~\",\"~t_1~\",~t_2~\n1,1,-99.99,\n"
    (template, exit_code) = each(
      ("explain {shape} {names}", 0),
      ("read {shape} {names} < 1 1\n -99.99   12.3\n", 0),
      ("check {shape} {names} < 1 1\n -99.99   12.3\n", 1),
      ("write {shape} {names} --round <{rows}", 0),
      ("write {shape} --count '~a~..~b~' --round <{rows}", 0),
      ("write {shape} --count b <~a~,~b~,~t_1~,~t_2~\n1,1,x,\n", 1),
    )
    expect_same_with_spaces(template, u8(exit_code))
  })
}

test "spaces around a name never hide a mistake in the names" with scenarios {
  with_tool(() => {
    (template, exit_code) = each(
      ("explain 2I2 --names '~a~,~a~'", 2),
      ("explain 2I2 --names 'a,~'", 2),
      ("explain 2I2 --names 'a,b' --missing '~c~=9'", 2),
      ("explain I2 --lead I2 --names n,a --count '~a~'", 2),
      ("write I2 --lead 2I2 --count n <~n~,~n~,a\n", 2),
      ("write A2,I4 <a,~1950~\n", 1),
      ("write A2,I4 <a,~\n", 1),
    )
    expect_same_with_spaces(template, u8(exit_code))
  })
}

test "spaces around a code never change an answer" with scenarios {
  with_tool(() => {
    options = "F5.1,A2 --names t,flag --encoding {each("utf8", "latin1")}"
    codes = "--missing '~-9999~,~M~' --missing 't=~-99.0~'"
    records = "-9999M\n-99.0 x\n  -99\n"
    (template, exit_code) = each(
      ("explain {options} {codes}", 0),
      ("read {options} {codes} --reasons <{records}", 0),
      ("check {options} {codes} <{records}", 1),
      ("write {options} {codes} <t,flag\n,M\n<missing -99.0>,\n", 0),
      ("read {options} --missing '-9,~'", 2),
      ("read {options} --missing '~-99 -9~'", 2),
    )
    expect_same_with_spaces(template, u8(exit_code))
  })
}
