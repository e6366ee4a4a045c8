// The command line and the files. No other module uses a port.
import cli
import io
import system
import ./lines { LineError }
import ./listing
import ./source
import ./table_file { TableFile }

// Divides a compiled table of app resources by language and screen type.
type Command =
  | compile(source: cli.File, CompileOptions)  // compile source text into a table
  | dump(file: cli.File)                       // print a table or a piece as text

data CompileOptions {
  out: cli.File,  // the table to write
}

Command is cli.Cli
CompileOptions is cli.Cli { out as "-o --out TABLE" }

table Trouble   | exit_code: u8 {
  invalid_input | 1
  usage         | 2
  cant_read     | 2
  cant_write    | 3
}

type Failure { trouble: Trouble, message: Text }

fn main() -> u8 {
  command = cli.read<Command>("ressplit") catch e { return cli.report(e) }
  run(command) catch failure {
    return io.report(failure.trouble.exit_code, "ressplit: {system.unquoted_line(failure.message)}")
  }

  0
}

fn run(command: Command) {
  match command {
    :compile(file, options) => compile(file, options.out)
    :dump(file) => print(listing.source_text(read_table(file).resources))
  }
}

// ## Commands

fn compile(file: cli.File, out: cli.File) {
  whole = source.parse(read_text(file)) catch LineError(e) { fail invalid_line(file, e) }
  is_source = io.is_same_file(file.path(), out.path()) catch e { fail cant_write("{e}") }
  if is_source {
    fail Failure { trouble: :usage, message: "--out would replace the source" }
  }

  io.save(out.path(), table_file.encode(none, whole)) catch e { fail cant_write("{e}") }
}

// ## Input and output

fn read_bytes(file: cli.File) -> List<u8> {
  io.read(file.path()) catch e { fail Failure { trouble: :cant_read, message: "{e}" } }
}

fn read_text(file: cli.File) -> Text {
  read_bytes(file).into_text() else fail invalid(file, "this isn't UTF-8 text")
}

fn read_table(file: cli.File) -> TableFile {
  contents = read_bytes(file)
  table_file.decode(contents) catch e { fail invalid(file, e.message) }
}

fn print(text: Str) {
  io.with_stdout(add => add(text)) catch e { fail cant_write("the output is incomplete: {e}") }
}

fn invalid(file: cli.File, message: Str) -> Failure {
  Failure { trouble: :invalid_input, message: "{file.text()}: {message}" }
}

fn invalid_line(file: cli.File, error: LineError) -> Failure {
  invalid(file, "line {error.number}: {error.message}")
}

fn cant_write(message: Str) -> Failure { Failure { trouble: :cant_write, message } }
