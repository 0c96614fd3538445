// These tests run the real main on a simulated machine.
import server/scenarios { CommandResult, run_command }

fn with_tool(scene: fn()) { scenarios.run(main, autostart: false, scene) }

fn lines(texts: [Str]) -> Text { texts.map(text => "{text}\n").join("") }

fn refused(exit_code: u8, message: Str, stdout: Str = "") -> CommandResult {
  CommandResult { exit_code, stdout, stderr: "fortfmt: {message}\n" }
}

test "explain lists where each value lies" with scenarios {
  with_tool(() => {
    expect run_command("explain '(A8,1X,I4/(2F5.1))' --values 5 --names 'id,year,3(t)'")
      == CommandResult {
        stdout: lines([
          "name  line  columns  descriptor",
          "id    1     1-8      A8",
          "year  1     10-13    I4",
          "t_1   2     1-5      F5.1",
          "t_2   2     6-10     F5.1",
          "t_3   3     1-5      F5.1",
        ]),
      }
  })
}

test "a mistake on the command line exits with 2" with scenarios {
  with_tool(() => {
    expect run_command("explain '(I4,A)'")
      == refused(2, "the format, at character 6: expected a width")
    expect run_command("explain '(4X)'")
      == refused(2, "the format can't be used: it has no descriptor that holds a value")
    expect run_command("explain '(2I4)' --names a,a") == refused(2, "--names: a is there twice")
    expect run_command("explain '(I4)' --values 0").exit_code == 2
    expect run_command("--help").stdout.contains("usage")
  })
}
