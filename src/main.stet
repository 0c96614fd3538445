// The command line, the files and the exit codes.
import cli
import io
import system
import ./descriptors { FormatError, Positive }
import ./layout { Layout, LayoutError }
import ./names { NamesError }
import ./schema { Schema }

// Reads and writes fixed-width data by its Fortran format, such as '(A8,I4,12F5.1)'.
data Options {
  names: Text?,       // name the values, as in 'id,year,12(temp,flag)'
  values: Positive?,  // a record has N values, and the format repeats to hold them
  command: Command,
}

type Command =
  | explain(format: Text)  // list the line and the columns of each value

Options is cli.Cli {
  names as "--names LIST", values as "--values N", command as "COMMAND"
}

const usage_code: u8 = 2

fn schema_for(format: Str, options: Options) -> Schema {
  shape = Layout(descriptors.parse(format), options.values)
  count = shape.value_count
  Schema {
    layout: shape,
    names: if options.names is some(list) {
      names.parse(list, count)
    } else {
      names.numbered(count)
    },
  }
}

fn run(options: Options) -> u8 {
  match options.command {
    :explain(format) => io.write_stdout(schema_for(format, options).explain())
  }

  0
}

// Prints the message on standard error, with any control characters escaped, and returns the code.
fn report(exit_code: u8, message: Str) -> u8 {
  io.report(exit_code, "fortfmt: {system.unquoted_line(message)}")
}

fn main() -> u8 {
  options = cli.read<Options>("fortfmt") catch e { return cli.report(e) }
  run(options) catch failure {
    match failure {
      FormatError(e) => report(usage_code, "the format, at character {e.position}: {e.message}")
      LayoutError(e) => report(usage_code, "the format can't be used: {e.message}")
      NamesError(e) => report(usage_code, "--names: {e.message}")
      io.Error(e) => report(usage_code, "{e}")
    }
  }
}
