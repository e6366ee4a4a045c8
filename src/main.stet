// The command line and the files. No other module uses a port.
import cli
import file_trees
import io
import system
import ./bundle { list_name, split_id_of }
import ./devices { Listed }
import ./download_list { csv_text }
import ./install { Misfit, install, install_files }
import ./lines { LineError }
import ./listing
import ./patch_file
import ./qualifiers { parse_device }
import ./report
import ./resolve { has_every_value }
import ./shipment { Shipment, ship }
import ./soundness { Flaw, is_sound }
import ./source
import ./table_file { TableFile }

// Whatever the files hold, only a sound table is split or resolved.
claim before ship(whole, listed, _) { is_sound(whole) and listed.all_distinct(entry => entry.name) }
claim before listing.resolved_text(resources, _) { is_sound(resources) }
claim never uses table_file.decode except [table_file.load]
claim never uses install except [install_files]

// Divides a compiled table of app resources by language and screen type.
type Command =
  | compile(source: cli.File, CompileOptions)  // compile source text into a table
  // divide a table, and report what each device downloads
  | split(whole: cli.File, devices: cli.File, SplitOptions)
  // print what a device gets from a table, or from its pieces
  | resolve(files: Files, ResolveOptions)
  | dump(file: cli.File)                                   // print a table or a piece as text
  | apply(piece: cli.File, patch: cli.File, ApplyOptions)  // make a new piece from a patch

data CompileOptions {
  out: cli.File,  // the table to write
}

data SplitOptions {
  out: cli.File?,       // a new folder for the pieces. Without it, nothing is written
  allow_missing: Bool,  // only warn if a listed device has no value for some resource
}

data ResolveOptions {
  device: Text,  // such as fr-CA-large-xhdpi
}

data ApplyOptions {
  out: cli.File,  // the new piece, which may replace the old one
}

type Files = List<cli.File> where it.size > 0

Command is cli.Cli
CompileOptions is cli.Cli { out as "-o --out TABLE" }
SplitOptions is cli.Cli { out as "-o --out FOLDER" }
ResolveOptions is cli.Cli { device as "-d --device QUALIFIERS" }
ApplyOptions is cli.Cli { out as "-o --out OUT" }

table Trouble   | exit_code: u8 {
  invalid_input | 1
  usage         | 2
  cant_read     | 2
  cant_write    | 3
}

type Failure { trouble: Trouble, message: Text }

fn main() -> u8 {
  command = cli.read<Command>("ressplit") catch e { return cli.report(e) }
  run(command) catch failure {
    return io.report(failure.trouble.exit_code, "ressplit: {system.unquoted_line(failure.message)}")
  }

  0
}

fn run(command: Command) {
  match command {
    :compile(file, options) => compile(file, options.out)
    :split(whole, list, options) => split_table(whole, list, options)
    :resolve(files, options) => resolve_files(files, options.device)
    :dump(file) => print(listing.source_text(read_table(file).resources))
    :apply(piece, patch, options) => apply_patch(piece, patch, options.out)
  }
}

// ## Commands

fn compile(file: cli.File, out: cli.File) {
  whole = source.parse(read_text(file)) catch LineError(e) { fail invalid_line(file, e) }
  is_source = io.is_same_file(file.path(), out.path()) catch e { fail cant_write("{e}") }
  if is_source {
    fail Failure { trouble: :usage, message: "--out would replace the source" }
  }

  io.save(out.path(), table_file.encode(none, whole)) catch e { fail cant_write("{e}") }
}

fn split_table(whole_file: cli.File, list_file: cli.File, options: SplitOptions) {
  // Unless it's allowed, nothing is shipped that leaves a listed device without a value.
  claim before ship(whole, listed, _) {
    options.allow_missing or every entry in listed { has_every_value(whole, entry.device) }
  }

  claim before save_shipment(_, saved) {
    any ship(_, _, _) returned shipped { identical(saved, shipped) }
  }

  claim before print(_) { ship returned _ }
  claim if succeeds { ship returned _ }
  claim never uses files except [files.read, save_shipment]
  claim never uses Stdout except [print]

  contents = read_bytes(whole_file)
  TableFile { tag, resources: whole } = load_table(whole_file, contents)
  if tag is not none {
    fail invalid(whole_file, "this is a piece, and not a whole table")
  }

  listed = read_devices(list_file)
  targets = listed.map(entry => entry.device)

  missing = report.missing_values(whole, targets)
  if not missing.is_empty() and not options.allow_missing {
    for line in missing { io.print_error("ressplit: {line}") }
    fail Failure { trouble: :invalid_input, message: "--allow-missing splits anyway" }
  }

  shipment = ship(whole, listed, split_id_of(contents, targets))
  if options.out is some(folder) { save_shipment(folder, shipment) }
  print(report.summary(whole, contents.size, listed, shipment.bundle))
  for warning in missing { warn(warning) }
  if report.unlisted_warning(whole) is some(warning) { warn(warning) }
}

fn resolve_files(files: Files, qualifiers: Str) {
  device = parse_device(qualifiers) catch e {
    fail Failure { trouble: :usage, message: "--device: {e}" }
  }

  installed = install_files(files.map(read_table)) catch Misfit(e) {
    fail Failure { trouble: :invalid_input, message: e.message }
  }

  print(listing.resolved_text(installed, device))
}

fn apply_patch(piece: cli.File, patch: cli.File, out: cli.File) {
  // Nothing is written but what the patch made.
  claim before io.save(_, saved, _) {
    any patch_file.apply(_, _) returned made { saved == made }
  }

  claim never uses files except [files.read, io.save]

  before = read_bytes(piece)
  contents = read_bytes(patch)
  after = patch_file.apply(contents, before) catch e { fail invalid(patch, e.message) }
  io.save(out.path(), after) catch e { fail cant_write("{e}") }
}

// ## Input and output

fn read_bytes(file: cli.File) -> List<u8> {
  io.read(file.path()) catch e { fail Failure { trouble: :cant_read, message: "{e}" } }
}

fn read_text(file: cli.File) -> Text {
  read_bytes(file).into_text() else fail invalid(file, "this isn't UTF-8 text")
}

fn read_table(file: cli.File) -> TableFile { load_table(file, read_bytes(file)) }

fn load_table(file: cli.File, contents: [u8]) -> TableFile {
  table_file.load(contents) catch e {
    fail match e {
      table_file.Unreadable(reason) => invalid(file, reason.message)
      Flaw(flaw) => invalid(file, "{flaw}")
    }
  }
}

fn read_devices(file: cli.File) -> List<Listed> {
  listed = devices.parse(read_text(file)) catch LineError(e) { fail invalid_line(file, e) }
  if listed.is_empty() { fail invalid(file, "no device is listed") }
  listed
}

// The folder has to be new or empty, so that no piece of an earlier split is left among these.
fn save_shipment(folder: cli.File, shipment: Shipment) {
  options = system.TreeOptions {
    max_total_bytes: system.no_limit,
    max_entries: system.no_limit,
    mode: 0o666,
    allow_empty_target: true,
  }

  file_trees.save_tree_with(folder.path(), options, (edit tree) => {
    for name, contents in shipment.bundle.files { tree.add_file(name, add => add(contents)) }
    tree.add_file(list_name, add => add(csv_text(shipment.rows)))
  }) catch e {
    fail cant_write("{folder.text()}: {e}")
  }
}

fn print(text: Str) {
  io.with_stdout(add => add(text)) catch e { fail cant_write("the output is incomplete: {e}") }
}

fn warn(warning: Str) { io.print_error("ressplit: warning: {warning}") }

fn invalid(file: cli.File, message: Str) -> Failure {
  Failure { trouble: :invalid_input, message: "{file.text()}: {message}" }
}

fn invalid_line(file: cli.File, error: LineError) -> Failure {
  invalid(file, "line {error.number}: {error.message}")
}

fn cant_write(message: Str) -> Failure { Failure { trouble: :cant_write, message } }
