// The command line and the files. No other module uses a port.
import cli
import file_trees
import io
import system
import ./bundle { split_id_of }
import ./config { Device }
import ./devices { Listed }
import ./download_list { csv_text, download_list_name }
import ./folder { Fault, Folder }
import ./hidden_names { is_shipped_as, table_to_ship }
import ./install { Misfit, install, install_files }
import ./lines { as_text }
import ./listing
import ./name_list { checksum_name, name_list_name }
import ./patch_file
import ./qualifiers { parse_device }
import ./release { Release }
import ./report
import ./resolve { has_every_value }
import ./resources { Id, Table }
import ./shipment { Shipment, ship }
import ./soundness { are_sound_names, is_sound }
import ./source
import ./table_file { TableFile }
import ./update { Update, plan, update_list_name }
import ./update_report

// Whatever the files hold, only a sound table is split or resolved.
claim before ship(whole, listed, _) { is_sound(whole) and listed.all_distinct(entry => entry.name) }
claim before listing.resolved_text(resources, _) { is_sound(resources) }
claim never uses table_file.decode except [table_file.load]
claim never uses install except [install_files]

// Divides a compiled table of app resources by language and screen type.
type Command =
  | compile(source: cli.File, CompileOptions)  // compile source text into a table
  // divide a table, and report what each device downloads
  | split(whole: cli.File, devices: cli.File, SplitOptions)
  // print what a device gets from a table, or from its pieces
  | resolve(files: Files, ResolveOptions)
  | dump(file: cli.File)  // print a table or a piece as text
  // report what each device fetches to get from one split to the next
  | update(old_folder: cli.File, new_folder: cli.File, UpdateOptions)
  | apply(piece: cli.File, patch: cli.File, ApplyOptions)  // make a new piece from a patch

data CompileOptions {
  out: cli.File,  // the table to write
}

data SplitOptions {
  out: cli.File?,       // a new folder for the pieces. Without it, nothing is written
  allow_missing: Bool,  // only warn if a listed device has no value for some resource
  hide_names: Bool,     // name each resource in the base by its number, as in r7f010001
}

data ResolveOptions {
  device: Text,  // such as fr-CA-large-xhdpi
}

data UpdateOptions {
  out: cli.File?,  // a new folder for what the devices fetch. Without it, nothing is written
}

data ApplyOptions {
  out: cli.File,  // the new piece, which may replace the old one
}

type Files = List<cli.File> where it.size > 0

Command is cli.Cli
CompileOptions is cli.Cli { out as "-o --out TABLE" }
SplitOptions is cli.Cli { out as "-o --out FOLDER" }
ResolveOptions is cli.Cli { device as "-d --device QUALIFIERS" }
UpdateOptions is cli.Cli { out as "-o --out FOLDER" }
ApplyOptions is cli.Cli { out as "-o --out OUT" }

table Trouble   | exit_code: u8 {
  invalid_input | 1
  usage         | 2
  cant_read     | 2
  cant_write    | 3
}

// Most failures have one line, but some have one for each device or resource that's at fault.
type Failure { trouble: Trouble, lines: List<Text> }

fn main() -> u8 {
  command = cli.read<Command>("ressplit") catch e { return cli.report(e) }
  run(command) catch failure {
    for line in failure.lines { Log.line("ressplit: {system.unquoted_line(line)}") }
    return failure.trouble.exit_code
  }

  0
}

fn run(command: Command) {
  match command {
    :compile(file, options) => compile(file, options.out)
    :split(whole, list, options) => split_table(whole, list, options)
    :resolve(files, options) => resolve_files(files, options.device)
    :dump(file) => print(listing.source_text(read_table(file).resources))
    :update(old_folder, new_folder, options) => update_devices(old_folder, new_folder, options.out)
    :apply(piece, patch, options) => apply_patch(piece, patch, options.out)
  }
}

// ## Commands

fn compile(file: cli.File, out: cli.File) {
  contents = read_bytes(file)
  whole = source.parse(as_text(contents)) catch e { fail invalid(file, "{e}") }
  is_source = io.is_same_file(file.path(), out.path()) catch e { fail cant_write("{e}") }
  if is_source {
    fail Failure { trouble: :usage, lines: ["--out would replace the source"] }
  }

  io.save(out.path(), table_file.encode(none, whole)) catch e { fail cant_write("{e}") }
}

fn split_table(whole_file: cli.File, list_file: cli.File, options: SplitOptions) {
  // What's shipped is the table that was given, with no real name if they're to be hidden. Unless
  // it's allowed, that leaves no listed device without a value.
  claim before ship(shipped, listed, _) {
    any load_table(_, _) returned given {
      is_shipped_as(given.resources, shipped, options.hide_names)
        and (options.allow_missing
          or every entry in listed { has_every_value(given.resources, entry.device) })
    }
  }

  claim before save_shipment(_, saved, _, _) {
    any ship(_, _, _) returned shipment { identical(saved, shipment) }
  }

  claim before print(_) { ship returned _ }
  claim if succeeds { ship returned _ }
  claim never uses files except [files.read, save_shipment]
  claim never uses Stdout except [print]

  contents = read_bytes(whole_file)
  whole = load_whole_table(whole_file, contents)
  listed = read_devices(list_file)
  targets = listed.map(entry => entry.device)
  warnings = check_values(whole, targets, options.allow_missing)

  (shipped, real_names) = table_to_ship(whole, options.hide_names)
  split_id = split_id_of(contents, targets)
  shipment = ship(shipped, listed, split_id)

  if options.out is some(folder) { save_shipment(folder, shipment, split_id, real_names) }
  print(report.summary(shipped, contents.size, listed, shipment.bundle))
  for warning in warnings { warn(warning) }
}

// Refuses a table that leaves a device without a value, unless that's allowed. Returns the
// warnings.
fn check_values(whole: Table, targets: [Device], allows_missing: Bool) -> List<Text> {
  var lines = report.missing_values(whole, targets)
  if not lines.is_empty() and not allows_missing {
    fail Failure { trouble: :invalid_input, lines: lines + ["--allow-missing splits anyway"] }
  }

  if report.unlisted_warning(whole) is some(line) { lines.push(line) }
  lines
}

fn resolve_files(files: Files, qualifiers: Str) {
  device = parse_device(qualifiers) catch e {
    fail Failure { trouble: :usage, lines: ["--device: {e}"] }
  }

  installed = install_files(files.map(read_table)) catch Misfit(e) {
    fail Failure { trouble: :invalid_input, lines: [e.message] }
  }

  print(listing.resolved_text(installed, device))
}

fn update_devices(old_folder: cli.File, new_folder: cli.File, out: cli.File?) {
  // The real names are sound, which is all that `plan` needs to catch every changed number.
  claim before plan(_, next) { are_sound_names(next.real_names()) }

  // Nothing is saved or reported unless there's a plan, so never if a number has changed.
  claim before save_update(_, saved) {
    any plan(_, _) returned planned { identical(saved, planned) }
  }

  claim before print(_) { plan returned _ }
  claim if succeeds { plan returned _ }
  claim never uses files except [files.read, save_update]
  claim never uses Stdout except [print]

  before = read_release(old_folder)
  after = read_release(new_folder)
  planned = plan(before, after) catch e { fail Failure { trouble: :invalid_input, lines: e.lines } }

  if out is some(folder) { save_update(folder, planned) }
  print(update_report.summary(before, after, planned))
  for warning in update_report.warnings(before, after) { warn(warning) }
}

fn apply_patch(piece: cli.File, patch: cli.File, out: cli.File) {
  // Nothing is written but what the patch made.
  claim before io.save(_, saved, _) {
    any patch_file.apply(_, _) returned made { saved == made }
  }

  claim never uses files except [files.read, io.save]

  before = read_bytes(piece)
  contents = read_bytes(patch)
  after = patch_file.apply(contents, before) catch e { fail invalid(patch, e.message) }
  io.save(out.path(), after) catch e { fail cant_write("{e}") }
}

// ## Input and output

fn read_bytes(file: cli.File) -> List<u8> {
  io.read(file.path()) catch e { fail cant_read(e) }
}

fn read_table(file: cli.File) -> TableFile { load_table(file, read_bytes(file)) }

fn load_table(file: cli.File, contents: [u8]) -> TableFile {
  table_file.load(contents) catch e { fail invalid(file, "{e}") }
}

fn load_whole_table(file: cli.File, contents: [u8]) -> Table {
  loaded = load_table(file, contents)
  if loaded.tag is not none { fail invalid(file, "this is a piece, and not a whole table") }
  loaded.resources
}

fn read_devices(file: cli.File) -> List<Listed> {
  contents = read_bytes(file)
  listed = devices.parse(as_text(contents)) catch e { fail invalid(file, "{e}") }
  if listed.is_empty() { fail invalid(file, "no device is listed") }
  listed
}

fn read_release(folder: cli.File) -> Release {
  Release.read(DiskFolder { path: folder.path() }) catch e {
    fail match e {
      io.Error(error) => cant_read(error)
      Fault(Fault { file: some(name), message }) => invalid_in(folder, name, message)
      Fault(Fault { file: none, message }) => invalid(folder, message)
    }
  }
}

type DiskFolder { path: Path }

DiskFolder is Folder {
  fn read(self, name: Str) -> List<u8> { io.read("{@path}/{name}") }
  fn list_names(self) -> List<Text> { io.list_names(@path) }

  fn is_file(self, name: Str) -> Bool {
    path: Path = "{@path}/{name}"
    kind = io.stat_no_follow(path)?.kind
    if kind != :link { return kind == :file }

    // These are the reasons for a link that leads out of its folder, and for a loop of links.
    target = io.stat(path) catch io.Error { reason: :denied | :invalid, .. } { none }
    target?.kind == :file
  }
}

fn save_shipment(folder: cli.File, shipment: Shipment, split_id: u64, real_names: Map<Id, Text>?) {
  var lists: List<(Str, Text)> = [(download_list_name, csv_text(shipment.rows))]
  if real_names is some(names) {
    lists.push((name_list_name, name_list.csv_text(names)))
    lists.push((checksum_name, name_list.checksum_text(names, split_id)))
  }

  save_folder(folder, shipment.bundle.files, lists)
}

fn save_update(folder: cli.File, planned: Update) {
  save_folder(folder, planned.files, [(update_list_name, planned.csv_text())])
}

// The folder has to be new or empty, so that no file of an earlier run is left among these.
fn save_folder(folder: cli.File, files: Map<Text, List<u8>>, lists: [(Str, Text)]) {
  options = system.TreeOptions {
    max_total_bytes: system.no_limit,
    max_entries: system.no_limit,
    mode: 0o666,
    allow_empty_target: true,
  }

  file_trees.save_tree_with(folder.path(), options, (edit tree) => {
    for name, contents in files { tree.add_file(name, add => add(contents)) }
    for (name, csv) in lists { tree.add_file(name, add => add(csv)) }
  }) catch e {
    fail cant_write("{folder.text()}: {e}")
  }
}

fn print(text: Str) {
  io.with_stdout(add => add(text)) catch e { fail cant_write("the output is incomplete: {e}") }
}

fn warn(warning: Str) { io.print_error("ressplit: warning: {warning}") }

fn invalid(file: cli.File, message: Str) -> Failure {
  Failure { trouble: :invalid_input, lines: ["{file.text()}: {message}"] }
}

fn invalid_in(folder: cli.File, name: Str, message: Str) -> Failure {
  path = "{folder.text().trim_suffix("/")}/{name}"
  Failure { trouble: :invalid_input, lines: ["{path}: {message}"] }
}

fn cant_read(error: io.Error) -> Failure { Failure { trouble: :cant_read, lines: ["{error}"] } }

fn cant_write(message: Str) -> Failure { Failure { trouble: :cant_write, lines: [message] } }
