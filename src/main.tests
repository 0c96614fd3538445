// Tests of the command line as a whole, and the helpers for the tests in commands/. They all run
// the real main on a simulated machine.
import server/scenarios { CommandResult, run_command, start_command, write_file }

pub fn with_tool(scene: fn()) { scenarios.run(main, autostart: false, scene) }

pub fn lines(texts: [Str]) -> Text { texts.map(text => "{text}\n").join("") }

pub fn refused(exit_code: u8, message: Str, stdout: Str = "") -> CommandResult {
  CommandResult { exit_code, stdout, stderr: "fortfmt: {message}\n" }
}

test "explain lists where each value lies" with scenarios {
  with_tool(() => {
    expect run_command(
      "explain '(A8,1X,I4/(2F5.1))' --values 5 --names 'id,year,3(t)' --missing t_3=-99,M"
    )
      == CommandResult {
        stdout: lines([
          "name  line  columns  descriptor  missing",
          "id    1     1-8      A8",
          "year  1     10-13    I4",
          "t_1   2     1-5      F5.1",
          "t_2   2     6-10     F5.1",
          "t_3   3     1-5      F5.1        -99,M",
        ]),
      }
  })
}

test "a mistake on the command line exits with 2" with scenarios {
  with_tool(() => {
    expect run_command("explain '(I4,A)'")
      == refused(2, "the format, at character 6: expected a width")
    expect run_command("explain '(4X)'")
      == refused(2, "the format can't be used: it has no descriptor that holds a value")
    expect run_command("explain '(2I4)' --names a,a") == refused(2, "--names: a is there twice")
    expect run_command("explain '(I4)' --values 0").exit_code == 2
    expect run_command("explain '(I4)' --missing t=9")
      == refused(2, "--missing: no value is named \"t\"")
    expect run_command("--help").stdout.contains("usage")
  })
}

test "a reader that goes away ends the tool with 141" with scenarios {
  with_tool(() => {
    write_file("in", "1\n")
    process = start_command("read I1 in")
    process.close_output()
    expect process.wait_for_exit(1m) == 141
  })
}

test "of several mistakes in the options, each command reports the first that it can see"
    with scenarios {
  with_tool(() => {
    options = "I2 --lead I2 --count x --names n,t"
    unknown = refused(2, `--missing: no value is named "y"`)
    malformed = refused(2, "--missing: a code is empty")
    command = each("read", "check", "explain")
    expect run_command("{command} {options} --missing y=9 --missing t=") == unknown
    expect run_command("{command} {options} --missing t= --missing y=9") == malformed

    // write only looks for a code's names once it has read the header.
    expect run_command("write {options} --missing y=9 --missing t=") == malformed
    expect run_command("write {options} --missing y=9").stderr.starts_with("fortfmt: --count")
    expect run_command("write I2 --lead I2 --count x --missing y=9", input: "n,t\n") == unknown
    expect run_command("write I2 --names t --missing y=9") == CommandResult {}
  })
}
