import server/scenarios {
  CommandResult, check_all_or_nothing, check_concurrent, main_host, read_file, remove_file,
  run_command, write_file,
}
import ../main {
  bank, bytes_of, make_release, printed, private_files, refusal, report_lines, rows_of,
  split_release, text_of, with_releases, with_tool, write_table,
}
import ../qualifiers { device_text }
import ../resources { Id }
import ../samples { SampleDevice, SampleVariant, table_of }
import ../source
import ./apply { for_another_file }
import ./sources {
  first_devices, first_release, next_secret_source, second_devices, second_release, secret_devices,
  secret_source, small_devices, small_source,
}
import ./update_model { files_of, follow_rows, needed_files }

// Runs a test's commands on two releases that differ in both their resources and their devices.
fn with_changed_devices(scene: fn()) {
  with_tool(() => {
    make_release("old", first_release, first_devices)
    make_release("new", second_release(), second_devices)
    scene()
  })
}

// Lists the devices that aren't none, each named by its position.
fn device_list_of(samples: [SampleDevice?]) -> Text {
  var list = ""
  for at, sample in samples {
    if sample is some(listed) { list.add("d{at} = {device_text(listed.device())}\n") }
  }

  list
}

// `update` gives this answer in either place, and saves nothing.
fn expect_new_is_refused(expected: CommandResult) {
  expect run_command("update old new -o up") == expected
  expect run_command("update new old -o up") == expected
  expect read_file("up/updates.csv") is none
}

// ## What each device fetches

const second_update = """
  DEVICE           CHANGED  KB  DOWNLOADS
  Paris phone            4   1  base.patch fr.patch xhdpi.patch
  London phone           2   1  base.patch xxhdpi.patch
  Montreal tablet        2   1  base.patch fr.patch xhdpi.patch
  Zurich phone           5   1  base.patch fr.rtb xhdpi.patch
  Madrid phone         new   2  base.rtb es.rtb xhdpi.rtb
  """

test "update reports what each device fetches, and its patches give the new values" with scenarios {
  with_changed_devices(() => {
    expected = CommandResult {
      stdout: "{second_update}\n",
      stderr: "ressplit: warning: Berlin phone is no longer listed\n",
    }

    expect run_command("update old new") == expected
    expect run_command("update old new -o up") == expected
    expect run_command("apply old/fr.rtb up/fr.patch -o fr.rtb") == CommandResult {}
    expect run_command("resolve -d fr-FR-xhdpi new/base.rtb fr.rtb new/xhdpi.rtb") == printed([
      `0x00000001 label/pay = "Payer maintenant"`,
      `0x00000002 label/title = "Payer maintenant"`,
      `0x00000003 label/fraud = "Nous ne vous demanderons jamais votre code secret par téléphone, SMS ou courriel. Si cela arrive, raccrochez et appelez le numéro au dos de votre carte. Nous ne vous demanderons jamais de virer votre argent vers un compte sûr."`,
      `0x00000005 label/save = "Save"`,
      `0x00000006 icon/debit = icon "res/drawable-xhdpi/contactless_debit_card_front.png"`,
      `0x00000007 icon/credit = icon "res/drawable-xhdpi/contactless_credit_card_front.png"`,
      `0x00000008 icon/branch = icon "res/drawable-xhdpi/nearest_branch_map_marker.png"`,
      `0x00000009 icon/lock = icon "res/drawable-xhdpi/card_frozen_padlock_badge.png"`,
    ])
    expect run_command("apply fr.rtb up/fr.patch -o again.rtb")
      == refusal(1, "up/fr.patch: {for_another_file}")
  })
}

const hidden_update = """
  DEVICE        CHANGED  KB  DOWNLOADS
  London phone        1   1  base.patch xhdpi.patch
  Paris phone         3   1  base.patch fr.patch xhdpi.patch
  """

test "update patches one hidden release to the next, and saves no list of names" with scenarios {
  with_tool(() => {
    make_release("old", secret_source, secret_devices, hides_names: true)
    make_release("new", next_secret_source(), secret_devices, hides_names: true)
    expect run_command("update old new -o up") == printed([hidden_update])
    expect read_file("up/names.csv") is none
    expect run_command("apply old/base.rtb up/base.patch -o base.rtb") == CommandResult {}
    expect bytes_of("base.rtb") == bytes_of("new/base.rtb")
  })
}

test "starting to hide names changes each line that shows one, and only the base" with scenarios {
  // The last two keep their names, but one of them says that `a` is missing.
  text = "0x1 a\n0x2 r00000002\ndefault = @a\n0x3 r00000003\nfr = #000000"
  with_tool(() => {
    make_release("old", text)
    make_release("new", text, hides_names: true)
    ran = run_command("update old new -o up")
    expect ran.exit_code == 0
      and ran.stdout.lines()[2].words().list()[..3] == ["Paris", "phone", "2"]
    expect rows_of("up/updates.csv", "Paris phone")[1] == ["Paris phone", "keep", "fr.rtb", "0"]
    _ = follow_rows("Paris phone")
  })
}

test "a device that follows its rows has its new files, and the report agrees with resolve" (
  variants: List<SampleVariant>,
  edits: List<SampleVariant>,
  adds_a_resource: Bool,
  steady: SampleDevice,
  old_others: [SampleDevice?; 2],
  new_others: [SampleDevice?; 2]?,
  is_rollback: Bool,
  hides_names: [Bool; 2],
) with scenarios {
  var tables = [table_of(variants), table_of(edits + variants)]
  if adds_a_resource { tables[1].names[9] = "r9" }
  if is_rollback { tables.reverse() }
  old_list = [some(steady)].list() + old_others
  new_list = [some(steady)].list() + (new_others else old_others)
  with_tool(() => {
    write_table("old", tables[0])
    write_table("new", tables[1])
    split_release("old", device_list_of(old_list), hides_names[0])
    split_release("new", device_list_of(new_list), hides_names[1])
    ran = run_command("update old new -o up")
    var lines: List<Text> = ["DEVICE CHANGED KB DOWNLOADS"], warnings = ""
    for at in 0..3 {
      if new_list[at] is not none {
        lines.push(follow_rows("d{at}"))
      } else if old_list[at] is not none {
        warnings.add("ressplit: warning: d{at} is no longer listed\n")
      }
    }

    if hides_names == [true, false] { warnings.add(names_are_shown) }
    expect ran.exit_code == 0 and ran.stderr == warnings
    expect report_lines(ran) == lines
  })
}

// ## Saving the folder

test "update leaves a folder that's in use alone" with scenarios {
  with_changed_devices(() => {
    expect run_command("update old new -o old") == refusal(3, "old: it already exists")
    expect read_file("old/updates.csv") is none
  })
}

test "whatever fails, all of an update is saved or none" with scenarios {
  with_releases(
    () => check_all_or_nothing(
      "update old new -o up",
      reads: ["apply old/base.rtb up/base.patch -o x", "apply old/fr.rtb up/fr.patch -o x"],
      ignored_files: ["x"],
    )
  )
}

test "two updates into one folder don't mix their files" with scenarios {
  with_releases(() => {
    check_concurrent("update old new -o up", "update new old -o up", busy: ["in progress"])
  })
}

// ## Numbers between releases

test "update names each resource that was renumbered, and does nothing else" with scenarios {
  out = each("", " -o up", " -o new")
  with_changed_devices(() => {
    renumbered = first_release.replace("0x1 ", "0x5 ").replace("label/title", "label/send")
    make_release("third", renumbered, second_devices)
    expect run_command("update old third{out}") == CommandResult {
      exit_code: 1,
      stderr: "ressplit: label/pay was 0x00000001 and is now 0x00000005\n"
        + "ressplit: 0x00000002 was label/title and is now label/send\n",
    }

    expect read_file("up/updates.csv") is none and read_file("new/updates.csv") is none
  })
}

test "update checks numbers by the real names, whichever release hides them" with scenarios {
  (old_hides, new_hides) = (each(false, true), each(false, true))
  with_tool(() => {
    make_release("old", "0x1 label/pay\n0x2 label/title\n0x3 label/fee", hides_names: old_hides)
    make_release("new", "0x5 label/pay\n0x2 label/send\n0x3 label/fee", hides_names: new_hides)
    expect run_command("update old new -o up") == CommandResult {
      exit_code: 1,
      stderr: "ressplit: label/pay was 0x00000001 and is now 0x00000005\n"
        + "ressplit: 0x00000002 was label/title and is now label/send\n",
    }

    expect read_file("up/updates.csv") is none
  })
}

// ## Download lists and pieces

test "update refuses a folder whose list or piece is missing" with scenarios {
  name = each("downloads.csv", "es.rtb")
  with_changed_devices(() => {
    remove_file("new/{name}")
    expect_new_is_refused(refusal(2, "\"new/{name}\": no such file or folder"))
  })
}

test "update says which file is wrong, and ignores those that aren't listed" with scenarios {
  with_changed_devices(() => {
    write_file("new/de.rtb", "not a piece")
    expect run_command("update old new").exit_code == 0
    write_file("new/xhdpi.rtb", bytes_of("old/xhdpi.rtb"))
    expect_new_is_refused(refusal(1, "new: these pieces come from different splits"))
    write_file("new/es.rtb", bytes_of("new/es.rtb")[..100])
    expect_new_is_refused(refusal(1, "new/es.rtb: this table is damaged or incomplete"))
    write_file("new/downloads.csv", "device,qualifiers,file,bytes\na,fr-mdpi,../old.rtb,1719\n")
    expect_new_is_refused(
      refusal(1, "new/downloads.csv: line 2: '../old.rtb' isn't the name of a piece")
    )
    write_file("new/downloads.csv", [0xff])
    expect_new_is_refused(refusal(1, "new/downloads.csv: this isn't UTF-8 text"))
  })
}

const berlin_is_short = "Berlin phone needs de.rtb, but isn't given it"

test "update refuses a download list that has lost its last rows" with scenarios {
  with_releases(() => {
    list = text_of("new/downloads.csv")
    write_file("new/downloads.csv", list.cut_text("Berlin phone,de-DE-normal-hdpi,de.rtb").0)
    expect_new_is_refused(refusal(1, "new/downloads.csv: {berlin_is_short}"))
  })
}

// Takes the German piece out of new/'s list, which leaves no row that names it.
fn lose_german_row() {
  list = text_of("new/downloads.csv")
  write_file("new/downloads.csv", list.lines().filter(row => not row.contains("de.rtb")).join("\n"))
}

test "a file that no row names only counts if it's that piece, of the same split" with scenarios {
  other = each("old/de.rtb", "new/fr.rtb", "new.rtb", "bank.txt")
  with_releases(() => {
    lose_german_row()
    write_file("new/de.rtb.bak", bytes_of("new/de.rtb"))
    expect_new_is_refused(refusal(1, "new/downloads.csv: {berlin_is_short}"))
    write_file("new/de.rtb", bytes_of(other))
    write_file("new/en.rtb/x", "")
    expect run_command("update old new").exit_code == 0
  })
}

test "an unlisted file that can't be read only stops update if a device could need it"
    with scenarios {
  with_releases(() => {
    write_file("new/it.rtb", "not a piece")
    main_host().edit_disk(disk => disk.denied.push("new/it.rtb"))
    expect run_command("update old new").exit_code == 0
    lose_german_row()
    main_host().edit_disk(disk => disk.denied.push("new/de.rtb"))
    expect_new_is_refused(refusal(2, `"new/de.rtb": access is denied`))
  })
}

test "update reads all of a folder's pieces before it checks one, and its names last"
    with scenarios {
  with_tool(() => {
    for folder in ["old", "new"] { make_release(folder, bank, hides_names: true) }
    main_host().edit_disk(disk => disk.denied.push("new/names.crc"))
    expect_new_is_refused(refusal(2, `"new/names.crc": access is denied`))
    write_file("new/names.csv", "")
    expect_new_is_refused(refusal(1, "new/names.csv: line 1: expected number,name"))
    lose_german_row()
    expect_new_is_refused(refusal(1, "new/downloads.csv: {berlin_is_short}"))
    write_file("new/fr.rtb", "")
    expect_new_is_refused(refusal(1, "new/fr.rtb: this isn't a compiled resource table"))
    main_host().edit_disk(disk => disk.denied.push("new/de.rtb"))
    expect_new_is_refused(refusal(2, `"new/de.rtb": access is denied`))
  })
}

test "whichever rows are lost, update refuses just the lists that leave a device short" (
  variants: List<SampleVariant>,
  samples: [SampleDevice; 3],
  is_unlisted: [Bool; 2],
  lost_rows: List<u8>,
) with scenarios {
  whole = table_of(variants)
  with_tool(() => {
    for folder in ["old", "new"] {
      write_table(folder, whole)
      split_release(folder, device_list_of(samples.map(sample => some(sample))), hides_names: false)
    }

    var rows = List<List<Text>>()
    for at in 0..3 {
      if at == 0 or not is_unlisted[at - 1] { rows.append(rows_of("new/downloads.csv", "d{at}")) }
    }

    // A list without the base has its own test.
    optional = rows.filter(row => row[2] != "base.rtb")
    for at in lost_rows.first_items(optional.size) {
      rows.retain(row => row != optional[at % optional.size])
    }

    lines = rows.map(row => "{row.join(",")}\n")
    write_file("new/downloads.csv", "device,qualifiers,file,bytes\n{lines.join("")}")

    var refusals = List<CommandResult>()
    for at, sample in samples {
      given = files_of("new", "d{at}")
      for file in needed_files(whole, sample.device()) {
        if given.is_empty() or given.has(file) { continue }
        refusals.push(refusal(1, "new/downloads.csv: d{at} needs {file}, but isn't given it"))
      }
    }

    ran = run_command("update old new")
    if refusals.is_empty() {
      expect ran.exit_code == 0
    } else {
      expect refusals.has(ran)
      expect_new_is_refused(ran)
    }
  })
}

// ## Lists of names

const needs_names = "the names are hidden, so numbers can't be checked without names.csv"

test "update refuses hidden names whose list is damaged, unreadable or missing" with scenarios {
  with_tool(() => {
    make_release("old", "0x1 a\n0x2 b", hides_names: true)
    make_release("new", "0x1 b\n0x2 a", hides_names: true)
    write_file("new/names.csv", "number,name\n0x00000001,a\n")
    expect_new_is_refused(refusal(1, "new/names.csv: line 3: expected 0x00000002 and its name"))
    write_file("new/names.csv", [0xff])
    expect_new_is_refused(refusal(1, "new/names.csv: this isn't UTF-8 text"))

    remove_file("new/names.csv")
    expect_new_is_refused(refusal(1, "new: {needs_names}"))

    remove_file("old/names.csv")
    expect run_command("update old new -o up") == refusal(1, "old: {needs_names}")
    expect read_file("up/updates.csv") is none

    write_file("old/names.csv/x", "")
    expect run_command("update old new") == refusal(2, `"old/names.csv": it's a folder`)
  })
}

test "a lost names.csv is reported alone, for the first folder that lacks it" with scenarios {
  with_tool(() => {
    make_release("old", bank)
    make_release("new", bank, hides_names: true)
    remove_file("new/names.csv")
    expect_new_is_refused(refusal(1, "new: {needs_names}"))
    make_release("third", bank, hides_names: true)
    remove_file("third/names.csv")
    expect run_command("update third new") == refusal(1, "third: {needs_names}")
  })
}

test "a table whose real names all look hidden needs the option to be updated" with scenarios {
  with_tool(() => {
    make_release("old", "0x1 r00000001", hides_names: true)
    make_release("new", "0x1 r00000001")
    expect_new_is_refused(refusal(1, "new: {needs_names}"))
    expect bytes_of("old/base.rtb") == bytes_of("new/base.rtb")
    expect run_command("update old old").exit_code == 0
  })
}

test "update ignores names.csv unless every name in the base looks hidden" with scenarios {
  text = each("", "0x1 a", "0x1 r00000001\n0x2 b")
  with_tool(() => {
    make_release("old", text)
    make_release("new", text)
    write_file("new/names.csv", "not a list")
    expect run_command("update old new").exit_code == 0
  })
}

const foreign_names = "this isn't the list that was saved with these pieces"

test "update refuses another release's names.csv, which would hide swapped numbers" with scenarios {
  with_tool(() => {
    make_release("old", "0x1 label/pay\n0x2 label/cancel", hides_names: true)
    make_release("new", "0x2 label/pay\n0x1 label/cancel", hides_names: true)
    write_file("new/names.csv", bytes_of("old/names.csv"))
    expect_new_is_refused(refusal(1, "new/names.csv: {foreign_names}"))
  })
}

const swapped_names = """
  number,name
  0x00000001,label/cancel
  0x00000002,label/pay
  0x00000003,color/toolbar
  0x00000004,icon/card
  """

test "update refuses an edited names.csv, even if both releases have it" with scenarios {
  with_tool(() => {
    make_release("hidden", small_source, small_devices, hides_names: true)
    write_file("hidden/names.csv", "{swapped_names}\n")
    expect run_command("update hidden hidden") == refusal(1, "hidden/names.csv: {foreign_names}")
  })
}

test "names.csv needs its checksum, which goes by its rows and not its line endings"
    with scenarios {
  with_tool(() => {
    for folder in ["old", "new"] { make_release(folder, "0x1 a\n0x2 b", hides_names: true) }

    // Folders that this build saved have to stay valid.
    expect read_file("new/names.crc") == "b5ad05adbd62ad33\n"
    write_file("new/names.csv", "\u{feff}number,name\r\n0x00000001,\"a\"\r\n0x00000002,b")
    write_file("new/names.crc", bytes_of("old/names.crc").replace("\n", "\r\n"))
    expect run_command("update old new -o first").exit_code == 0
    expect private_files("first") == ["updates.csv"]
    write_file("new/names.crc", "")
    expect_new_is_refused(refusal(1, "new/names.csv: {foreign_names}"))
    remove_file("new/names.crc")
    expect_new_is_refused(
      refusal(1, "new/names.csv: this can't be checked without names.crc, so split the table again")
    )
    write_file("new/names.crc/x", "")
    expect_new_is_refused(refusal(2, `"new/names.crc": it's a folder`))
  })
}

// The names that a release gives to its numbers.
table Naming | source: Str {
  plain      | "0x1 pay\n0x2 cancel\n0x3 fee"
  reworded   | "0x1 pay\n0x2 cancel\n0x3 fee\ndefault = \"Fee\""
  swapped    | "0x2 pay\n0x1 cancel\n0x3 fee"
  rotated    | "0x2 pay\n0x3 cancel\n0x1 fee"
  renamed    | "0x1 pay\n0x2 stop\n0x3 fee"
}

fn Naming.names(self) -> Map<Id, Text> { source.parse(@source).names }

// Just names.csv may be copied into a folder, or all that's kept with it.
data MixUp { donor: Naming, copies_all: Bool }

test "whichever lists of names it finds, update only accepts each release's own" (
  namings: [Naming; 2],
  mix_ups: [MixUp?; 2],
) with scenarios {
  with_tool(() => {
    var foreign = List<Text>()
    for at, folder in ["old", "new"] {
      make_release(folder, namings[at].source, hides_names: true)
      mix_up = mix_ups[at] else continue
      make_release("donor{at}", mix_up.donor.source, hides_names: true)
      for name in private_files("donor{at}") {
        if mix_up.copies_all or name == "names.csv" {
          write_file("{folder}/{name}", bytes_of("donor{at}/{name}"))
        }
      }

      // If everything came from another release, nothing is left to show that its rows are right.
      is_unvouched = mix_up.copies_all and mix_up.donor != namings[at]
      if is_unvouched or mix_up.donor.names() != namings[at].names() { foreign.push(folder) }
    }

    ran = run_command("update old new")
    if ran.exit_code == 0 { expect namings[0].names() == namings[1].names() }
    if foreign.first() is some(folder) {
      expect ran == refusal(1, "{folder}/names.csv: {foreign_names}")
    } else {
      expect (ran.exit_code == 0) == (namings[0].names() == namings[1].names())
    }
  })
}

// ## The warning that names are given away

const names_are_shown =
  "ressplit: warning: the old release hides its names, but the new one doesn't\n"

test "update warns if the new release gives away names that the old one hid" with scenarios {
  with_tool(() => {
    make_release("old", bank, hides_names: true)
    make_release("new", bank)
    ran = run_command("update old new -o up")
    expect ran.exit_code == 0 and ran.stderr == names_are_shown
  })
}

const small_update = """
  DEVICE        CHANGED  KB  DOWNLOADS
  London phone        4   1  base.patch
  Berlin phone        4   1  base.patch
  """

const cut_list = """
  device,qualifiers,file,bytes
  London phone,en-GB-normal-xhdpi,base.rtb,145
  London phone,en-GB-normal-xhdpi,xhdpi.rtb,92
  Berlin phone,de-DE-normal-hdpi,base.rtb,145
  """

test "update only warns of a forgotten option if it succeeds" with scenarios {
  with_tool(() => {
    make_release("hidden", small_source, small_devices, hides_names: true)
    make_release("plain", small_source, small_devices)
    expect run_command("update hidden plain")
      == CommandResult { stdout: "{small_update}\n", stderr: names_are_shown }
    write_file("plain/downloads.csv", "{cut_list}\n")
    expect run_command("update hidden plain -o up")
      == refusal(1, "plain/downloads.csv: {berlin_is_short}")
  })
}

test "update warns just when devices that had no real name are sent one" with scenarios {
  // No resources, names that look hidden already, and some or all that don't.
  text = each("", "0x1 r00000001", "0x1 r00000001\n0x2 b", "0x2 b")
  (old_hides, new_hides) = (each(false, true), each(false, true))
  with_tool(() => {
    make_release("old", "0x2 b\n0x3 c", hides_names: old_hides)
    make_release("new", text, hides_names: new_hides)
    ran = run_command("update old new")
    if text == "0x1 r00000001" and not new_hides {
      expect ran == refusal(1, "new: {needs_names}")
      return
    }

    shows_b =
      ["old", "new"].map(folder => run_command("dump {folder}/base.rtb").stdout.contains(" b\n"))
    expect ran.exit_code == 0
    expect ran.stderr == if shows_b == [false, true] { names_are_shown } else { "" }
  })
}
