// The helpers that run the real main on a simulated machine. Each command's tests are in commands/,
// and those here span several commands.
import csv
import server/scenarios {
  CommandResult, main_host, read_file, read_file_bytes, run_command, write_file,
}
import ./config { unqualified }
import ./resources { Table }
import ./samples { table_of }

pub const bank: Str = embed "../example/bank.txt"
const example_devices: Str = embed "../example/devices.txt"

// Runs a test's commands on a machine that has the example, compiled as bank.rtb.
pub fn with_tool(scene: fn()) {
  scenarios.run(
    main,
    autostart: false,
    files: [("bank.txt", bank), ("devices.txt", example_devices)],
    () => {
      expect run_command("compile bank.txt -o bank.rtb") == CommandResult {}
      scene()
    },
  )
}

// Compiles a source as NAME.rtb.
pub fn compile_table(name: Str, text: Str) {
  write_file("{name}.txt", text)
  expect run_command("compile {name}.txt -o {name}.rtb") == CommandResult {}
}

// Saves any table as NAME.rtb, even one that no source would give.
pub fn write_table(name: Str, whole: Table) {
  write_file("{name}.rtb", table_file.encode(none, whole))
}

// Splits NAME.rtb into the folder NAME.
pub fn split_release(name: Str, device_list: Str, hides_names: Bool) {
  write_file("d.txt", device_list)
  option = if hides_names { " --hide-names" } else { "" }
  expect run_command("split {name}.rtb d.txt -o {name} --allow-missing{option}").exit_code == 0
}

// Compiles a source as NAME.rtb, and splits that into the folder NAME.
pub fn make_release(
  name: Str,
  text: Str,
  device_list: Str = example_devices,
  hides_names: Bool = false,
) {
  compile_table(name, text)
  split_release(name, device_list, hides_names)
}

// Runs a test's commands on a machine that has the example in old/, and its next release in new/.
pub fn with_releases(scene: fn()) {
  with_tool(() => {
    make_release("old", bank)
    make_release("new", bank.replace("Bon retour", "Bon Retour"))
    scene()
  })
}

pub fn refusal(exit_code: u8, message: Str) -> CommandResult {
  CommandResult { exit_code, stderr: "ressplit: {message}\n" }
}

pub fn printed(lines: [Str]) -> CommandResult { CommandResult { stdout: "{lines.join("\n")}\n" } }

// A report's lines, with one space between columns.
pub fn report_lines(ran: CommandResult) -> List<Text> {
  ran.stdout.lines().map(line => line.words().list().join(" "))
}

pub fn bytes_of(path: Str) -> List<u8> { read_file_bytes(path) else panic("{path} wasn't saved") }

pub fn text_of(path: Str) -> Text { bytes_of(path).into_text() else panic("{path} isn't text") }

// One device's rows in a downloads.csv or an updates.csv.
pub fn rows_of(path: Str, device: Str) -> List<List<Text>> {
  csv.rows(text_of(path), ',').filter(row => row[0] == device)
}

// The files that no device downloads, whatever `split` calls them.
pub fn private_files(folder: Str) -> List<Text> {
  paths = main_host().edit_disk(disk => disk.files.keys())
  paths
    .filter_map(path => path.strip_prefix("{folder}/").map(name => "{name}"))
    .filter(name => name != "downloads.csv" and not name.ends_with(".rtb"))
}

// ## Several commands

test "no command accepts a table that isn't sound" with scenarios {
  command = each("dump t.rtb", "resolve -d fr-mdpi t.rtb", "split t.rtb devices.txt -o out")
  with_tool(() => {
    var whole = table_of([])
    whole.put(9, unqualified, :reference(8))
    write_table("t", whole)
    expect run_command(command) == refusal(1, "t.rtb: 0x00000009 is used, but has no name")
    whole.names[9] = "r9"
    write_table("t", whole)
    expect run_command(command) == refusal(1, "t.rtb: 0x00000008 is used, but has no name")
    whole.names[8] = "r9"
    write_table("t", whole)
    expect run_command(command) == refusal(1, "t.rtb: two resources are named r9")
    whole.names[8] = "\u{1b}[2J"
    write_table("t", whole)
    expect run_command(command) == refusal(1, "t.rtb: 0x00000008 has an invalid name")
    expect read_file("out/downloads.csv") is none
  })
}

const card_source = """
  0x1 label/pay
    default = "Pay"
    de = "Zahlen"
    de-CH = "Bezahlen\\u202e"
  0x2 label/title
    default = "Home"
    de = @label/pay
  0x3 color/toolbar
    default = #0A3D62FF
    de = #0a3d6280
  0x4 icon/card
    default = icon "card.png"
    ldpi = icon "ldpi/card.png"
    hdpi = icon "hdpi/card.png"
  """

const renumbered_source = """
  0x5 label/pay
    default = "Pay"
  0x2 label/send
    default = "Send"
  """

const german_devices = "Berlin phone = de-DE-xxhdpi\nZurich, old town = de-CH-small-161dpi\n"

test "a table is split, and a piece is dumped, and the release needs no update" with scenarios {
  with_tool(() => {
    compile_table("v1", card_source)
    write_file("phones.txt", german_devices)
    expect run_command("split v1.rtb phones.txt -o old") == printed([
      "The whole table has 4 resources and 10 variants in 297 bytes.",
      "",
      "PIECE     VARIANTS  BYTES",
      "base.rtb         4    156",
      "de.rtb           4    160",
      "hdpi.rtb         1     85",
      "",
      "DEVICE            BYTES  OF WHOLE  DOWNLOADS",
      "Berlin phone        401      136%  base.rtb de.rtb hdpi.rtb",
      "Zurich, old town    401      136%  base.rtb de.rtb hdpi.rtb",
      "",
      "DROPPED  VARIANTS",
      "ldpi            1",
    ])
    expect run_command("dump old/de.rtb") == printed([
      "0x00000001",
      `  de = "Zahlen"`,
      `  de-CH = "Bezahlen\u202e"`,
      "0x00000002",
      "  de = @0x00000001",
      "0x00000003",
      "  de = #0a3d6280",
    ])
    expect run_command("update old old") == printed([
      "DEVICE            CHANGED  KB  DOWNLOADS",
      "Berlin phone            0   0  nothing",
      "Zurich, old town        0   0  nothing",
    ])
  })
}

test "a renumbered table can be split with hidden names, but not sent as an update" with scenarios {
  with_tool(() => {
    make_release("old", card_source, german_devices)
    compile_table("v2", renumbered_source)
    write_file("phones.txt", german_devices)
    expect run_command("split v2.rtb phones.txt --hide-names -o new") == printed([
      "The whole table has 2 resources and 2 variants in 80 bytes.",
      "",
      "PIECE     VARIANTS  BYTES",
      "base.rtb         2    105",
      "",
      "DEVICE            BYTES  OF WHOLE  DOWNLOADS",
      "Berlin phone        105      132%  base.rtb",
      "Zurich, old town    105      132%  base.rtb",
      "",
      "No variant was dropped.",
    ])
    expect run_command("update old new -o up") == CommandResult {
      exit_code: 1,
      stderr: "ressplit: label/pay was 0x00000001 and is now 0x00000005\n"
        + "ressplit: 0x00000002 was label/title and is now label/send\n",
    }

    expect read_file("up/updates.csv") is none
    write_file("new/names.csv", "number,name\n0x00000002,label/send\n0x00000005,\"label/pay\n")
    expect run_command("update old new")
      == refusal(1, "new/names.csv: line 3: a quote isn't closed")
  })
}
