import server/scenarios {
  CommandResult, check_all_or_nothing, check_concurrent, read_file, read_file_bytes, run_command,
  write_file,
}
import ../config { unqualified }
import ../main {
  bank, bytes_of, compile_table, make_release, printed, private_files, refusal, report_lines,
  rows_of, with_tool, write_table,
}
import ../qualifiers { parse_config }
import ../report_model { Expected }
import ../resources { Id }
import ../samples { FewValues, SampleDevice, SampleVariant, table_of }
import ../table_file
import ./sources {
  first_devices, first_release, next_secret_source, regional, second_devices, second_release,
  secret_devices, secret_source, small_devices, small_source,
}

type DeviceList = List<SampleDevice> where 1 <= it.size <= 5

fn unlisted_line(gap: Str) -> Text {
  "ressplit: warning: a phone that isn't listed may have {gap}\n"
}

const lacks_terms = "no value for 2 resources, starting with label/terms"

const spanish_devices = """
  Mexico phone = es-MX-xhdpi
  Lima tablet = es-PE-large-xhdpi
  Madrid phone = es-ES-xhdpi
  """

const mixed_devices = """
  London phone = en-GB-xhdpi
  Kingston phone = en-JM-xhdpi
  Madrid phone = es-ES-xhdpi
  """

// Runs a test's commands on a machine that also has `regional`, compiled as t.rtb.
fn with_regional_table(scene: fn()) {
  with_tool(() => {
    compile_table("t", regional)
    write_file("spanish.txt", spanish_devices)
    write_file("mixed.txt", mixed_devices)
    scene()
  })
}

// ## The report

const example_report = """
  The whole table has 6 resources and 17 variants in 972 bytes.

  PIECE       VARIANTS  BYTES
  base.rtb           6    354
  de.rtb             2    212
  fr.rtb             3    250
  large.rtb          1     81
  xhdpi.rtb          1     96
  xxhdpi.rtb         1     97

  DEVICE           BYTES  OF WHOLE  DOWNLOADS
  London phone       451       47%  base.rtb xxhdpi.rtb
  Paris phone        701       73%  base.rtb fr.rtb xxhdpi.rtb
  Montreal tablet    781       81%  base.rtb fr.rtb large.rtb xhdpi.rtb
  Berlin phone       662       69%  base.rtb de.rtb xhdpi.rtb

  DROPPED  VARIANTS
  es              2
  mdpi            1
  """

test "split reports each device's downloads, with or without saving them" with scenarios {
  with_tool(() => {
    expected = CommandResult {
      stdout: "{example_report}\n",
      stderr: unlisted_line("no value for 1 resource, starting with icon/card"),
    }

    expect run_command("split bank.rtb devices.txt") == expected
    expect run_command("split bank.rtb devices.txt -o out") == expected
    expect run_command("split bank.rtb devices.txt --allow-missing") == expected
    expect read_file_bytes("out/fr.rtb")?.size == 250
  })
}

const first_report = """
  The whole table has 8 resources and 22 variants in 1,719 bytes.

  PIECE       VARIANTS  BYTES
  base.rtb           8    603
  de.rtb             2    192
  fr.rtb             3    378
  xhdpi.rtb          4    295
  xxhdpi.rtb         4    299

  DEVICE           BYTES  OF WHOLE  DOWNLOADS
  London phone       902       53%  base.rtb xxhdpi.rtb
  Paris phone      1,276       75%  base.rtb fr.rtb xhdpi.rtb
  Montreal tablet  1,276       75%  base.rtb fr.rtb xhdpi.rtb
  Berlin phone     1,090       64%  base.rtb de.rtb xhdpi.rtb
  Zurich phone     1,090       64%  base.rtb de.rtb xhdpi.rtb

  DROPPED  VARIANTS
  es              1
  """

const second_report = """
  The whole table has 8 resources and 22 variants in 1,716 bytes.

  PIECE       VARIANTS  BYTES
  base.rtb           8    589
  es.rtb             1    265
  fr.rtb             3    389
  xhdpi.rtb          4    295
  xxhdpi.rtb         4    299

  DEVICE           BYTES  OF WHOLE  DOWNLOADS
  Paris phone      1,273       75%  base.rtb fr.rtb xhdpi.rtb
  London phone       888       52%  base.rtb xxhdpi.rtb
  Montreal tablet  1,273       75%  base.rtb fr.rtb xhdpi.rtb
  Zurich phone     1,273       75%  base.rtb fr.rtb xhdpi.rtb
  Madrid phone     1,149       67%  base.rtb es.rtb xhdpi.rtb

  DROPPED  VARIANTS
  de              2
  """

test "split reports a release that has every default without a warning" with scenarios {
  (text, device_list, report) = each(
    ("{first_release}", first_devices, first_report),
    (second_release(), second_devices, second_report),
  )

  with_tool(() => {
    compile_table("t", text)
    write_file("d.txt", device_list)
    expect run_command("split t.rtb d.txt -o out") == printed([report])
  })
}

const spanish_report = """
  The whole table has 6 resources and 16 variants in 485 bytes.

  PIECE         VARIANTS  BYTES
  base.rtb             6    215
  es-large.rtb         1    119
  es.rtb               6    238

  DEVICE        BYTES  OF WHOLE  DOWNLOADS
  Mexico phone    453       94%  base.rtb es.rtb
  Lima tablet     572      118%  base.rtb es-large.rtb es.rtb
  Madrid phone    453       94%  base.rtb es.rtb

  DROPPED  VARIANTS
  001             1
  419             1
  large           1
  """

test "split keeps the variants for 419 that a listed country selects" with scenarios {
  with_regional_table(() => {
    expect run_command("split t.rtb spanish.txt -o a")
      == CommandResult { stdout: "{spanish_report}\n", stderr: unlisted_line(lacks_terms) }
    expect run_command("resolve -d es-PE-large-xhdpi a/base.rtb a/es.rtb a/es-large.rtb")
      == printed([
        `0x00000001 label/computer = "Computadora"`,
        `0x00000002 label/atm = "Cajero automático"`,
        `0x00000003 label/fee = "Comisión"`,
        `0x00000004 color/brand = #008000`,
        `0x00000005 label/terms = "Condiciones"`,
        `0x00000006 label/footer = "Condiciones"`,
      ])
  })
}

test "the report, the warnings and downloads.csv agree with the model and the saved files" (
  variants: List<SampleVariant>,
  samples: DeviceList,
  label_size: u16,
) with scenarios {
  var whole = table_of(variants)
  whole.put(0, parse_config("fr"), :label("x".repeat(label_size)))
  expected = Expected { whole, devices: samples.map(sample => sample.device()) }
  with_tool(() => {
    write_table("t", whole)
    write_file("d.txt", expected.device_list())
    ran = run_command("split t.rtb d.txt -o out --allow-missing")
    expect ran.exit_code == 0
    sizes = Map.of(expected.pieces(), name => (name, Int(bytes_of("out/{name}").size)))
    expect report_lines(ran) == expected.report(bytes_of("t.rtb").size, sizes)
    expect ran.stderr == expected.warnings()
    expect read_file("out/downloads.csv") == expected.download_list(sizes)
  })
}

// ## What it reads

test "split refuses a piece, and a device list that's wrong or empty" with scenarios {
  with_tool(() => {
    make_release("out", bank)
    expect run_command("split out/base.rtb devices.txt")
      == refusal(1, "out/base.rtb: this is a piece, and not a whole table")
    expect run_command("split bank.rtb bank.txt")
      == refusal(1, "bank.txt: line 2: expected NAME = QUALIFIERS")
    write_file("none.txt", "# Nothing yet.\n")
    expect run_command("split bank.rtb none.txt") == refusal(1, "none.txt: no device is listed")
  })
}

// Some editors begin a file with a byte-order mark, and put a no-break space before a sign.
test "two device lists that were joined have the names that they show" with scenarios {
  with_tool(() => {
    write_file("d.txt", "\u{feff}London = en-mdpi\n\u{feff}Paris\u{a0}= fr-mdpi\n")
    expect run_command("split bank.rtb d.txt -o out").exit_code == 0
    expect rows_of("out/downloads.csv", "Paris").map(row => row[2])
      == ["base.rtb", "fr.rtb", "mdpi.rtb"]
    write_file("d.txt", "\u{feff}Paris = fr-mdpi\n\u{feff}Paris = fr-hdpi\n")
    expect run_command("split bank.rtb d.txt")
      == refusal(1, "d.txt: line 2: there's already a device named Paris")
  })
}

test "a comment doesn't swallow the devices that follow a carriage return" with scenarios {
  with_tool(() => {
    write_file("d.txt", "London = en-mdpi\n# France\rParis = fr-mdpi\n")
    expect run_command("split bank.rtb d.txt")
      == refusal(1, "d.txt: line 2: this comment has a line break that isn't LF or CR LF")
  })
}

// ## Missing values

const how_to_split_anyway = "ressplit: --allow-missing splits anyway\n"

test "split names each kind of device that lacks a value, and saves nothing" with scenarios {
  out = each("", " -o new", " -o used")
  with_regional_table(() => {
    write_file("used/base.rtb", "old")
    expect run_command("split t.rtb mixed.txt{out}") == CommandResult {
      exit_code: 1,
      stderr: "ressplit: the whole table gives en-GB-normal-xhdpi {lacks_terms}\n"
        + "ressplit: the whole table gives en-JM-normal-xhdpi {lacks_terms}\n"
        + how_to_split_anyway,
    }

    expect read_file_bytes("new/base.rtb") is none and read_file("used/base.rtb") == "old"
  })
}

test "split --allow-missing warns of a resource that a device can't resolve" with scenarios {
  with_tool(() => {
    compile_table("gap", "0x1 a\nfr = #000000\nen = #ffffff")
    ran = run_command("split gap.rtb devices.txt --allow-missing")
    expect ran.exit_code == 0
    expect ran.stderr
      == "ressplit: warning: the whole table gives de-DE-normal-hdpi no value for 1 resource, starting with a\n"
        + unlisted_line("no value for 1 resource, starting with a")
  })
}

const mixed_report = """
  The whole table has 6 resources and 16 variants in 485 bytes.

  PIECE     VARIANTS  BYTES
  base.rtb         7    227
  es.rtb           4    145

  DEVICE          BYTES  OF WHOLE  DOWNLOADS
  London phone      227       47%  base.rtb
  Kingston phone    227       47%  base.rtb
  Madrid phone      372       77%  base.rtb es.rtb

  DROPPED       VARIANTS
  001                  1
  es-419               1
  es-419-large         1
  es-MX                1
  large                1
  """

test "split --allow-missing ships the gaps, and resolve gives their reasons" with scenarios {
  with_regional_table(() => {
    expect run_command("split t.rtb mixed.txt -o b --allow-missing") == CommandResult {
      stdout: "{mixed_report}\n",
      stderr: "ressplit: warning: the whole table gives en-GB-normal-xhdpi {lacks_terms}\n"
        + "ressplit: warning: the whole table gives en-JM-normal-xhdpi {lacks_terms}\n"
        + unlisted_line(lacks_terms),
    }

    expect run_command("resolve -d en-JM-xhdpi b/base.rtb") == printed([
      `0x00000001 label/computer = "Computer"`,
      `0x00000002 label/atm = "ATM"`,
      `0x00000003 label/fee = "Charge"`,
      `0x00000004 color/brand = #008000`,
      `0x00000005 label/terms = <no variant of label/terms fits>`,
      `0x00000006 label/footer = <no variant of label/terms fits>`,
    ])
  })
}

test "split fails just when the model leaves a listed device without a value" (
  defaults: [FewValues?; 4],
  variants: List<SampleVariant>,
  samples: DeviceList,
) with scenarios {
  // Without the defaults, few tables would have every value.
  var whole = table_of(variants)
  for id, default in defaults {
    if default is some(content) { whole.put(Id(id), unqualified, content.value()) }
  }

  expected = Expected { whole, devices: samples.map(sample => sample.device()) }
  with_tool(() => {
    write_table("t", whole)
    write_file("d.txt", expected.device_list())
    allowed = run_command("split t.rtb d.txt -o allowed --allow-missing")
    expect allowed.exit_code == 0 and allowed.stderr == expected.warnings()
    ran = run_command("split t.rtb d.txt -o out")
    missing = expected.missing_values("ressplit: ")
    if missing.is_empty() {
      expect ran == allowed
      for name in expected.pieces() + ["downloads.csv"] {
        expect read_file_bytes("out/{name}") == read_file_bytes("allowed/{name}")
      }
    } else {
      expect ran == CommandResult { exit_code: 1, stderr: missing + how_to_split_anyway }
      expect read_file_bytes("out/base.rtb") is none and read_file("out/downloads.csv") is none
    }
  })
}

// ## Saving the folder

test "split leaves a folder that's in use alone" with scenarios {
  with_tool(() => {
    write_file("out/es.rtb", "old")
    expect run_command("split bank.rtb devices.txt -o out") == refusal(3, "out: it already exists")
    expect read_file("out/es.rtb") == "old" and read_file("out/downloads.csv") is none
  })
}

test "whatever fails, all of the pieces are saved or none" with scenarios {
  with_tool(() => check_all_or_nothing("split bank.rtb devices.txt -o out", reads: [
    "dump out/base.rtb", "dump out/de.rtb",
  ]))
}

test "two splits into one folder don't mix their pieces" with scenarios {
  with_tool(() => {
    write_file("paris.txt", "Paris = fr-FR-mdpi")
    check_concurrent(
      "split bank.rtb devices.txt -o out",
      "split bank.rtb paris.txt -o out",
      reads: ["dump out/base.rtb", "dump out/fr.rtb"],
      busy: ["in progress"],
    )
  })
}

// ## Hidden names

// Runs a test's commands on a machine that has `secret_source`, compiled as v1.rtb.
fn with_secrets(scene: fn()) {
  with_tool(() => {
    compile_table("v1", secret_source)
    write_file("phones.txt", secret_devices)
    scene()
  })
}

const hidden_report = """
  The whole table has 6 resources and 11 variants in 1,008 bytes.

  PIECE      VARIANTS  BYTES
  base.rtb          5    393
  fr.rtb            2    267
  xhdpi.rtb         2    231

  DEVICE        BYTES  OF WHOLE  DOWNLOADS
  London phone    624       62%  base.rtb xhdpi.rtb
  Paris phone     891       89%  base.rtb fr.rtb xhdpi.rtb

  DROPPED  VARIANTS
  de              2
  """

const named_report = """
  The whole table has 6 resources and 11 variants in 1,008 bytes.

  PIECE      VARIANTS  BYTES
  base.rtb          5    451
  fr.rtb            2    267
  xhdpi.rtb         2    231

  DEVICE        BYTES  OF WHOLE  DOWNLOADS
  London phone    682       68%  base.rtb xhdpi.rtb
  Paris phone     949       95%  base.rtb fr.rtb xhdpi.rtb

  DROPPED  VARIANTS
  de              2
  """

test "split --hide-names reports a smaller base, and warns by the real names" with scenarios {
  out = each("", " -o old")
  (option, report) = each((" --hide-names", hidden_report), ("", named_report))
  with_secrets(() => {
    expect run_command("split v1.rtb phones.txt{option}{out}") == CommandResult {
      stdout: "{report}\n",
      stderr: unlisted_line("no value for 1 resource, starting with icon/premium_metal_card"),
    }
  })
}

const next_hidden_report = """
  The whole table has 7 resources and 12 variants in 1,066 bytes.

  PIECE      VARIANTS  BYTES
  base.rtb          6    423
  fr.rtb            2    278
  xhdpi.rtb         2    231

  DEVICE        BYTES  OF WHOLE  DOWNLOADS
  London phone    654       62%  base.rtb xhdpi.rtb
  Paris phone     932       88%  base.rtb fr.rtb xhdpi.rtb

  DROPPED  VARIANTS
  de              2
  """

const small_hidden_report = """
  The whole table has 4 resources and 6 variants in 211 bytes.

  PIECE      VARIANTS  BYTES
  base.rtb          3    138
  de.rtb            2    113
  xhdpi.rtb         1     92

  DEVICE        BYTES  OF WHOLE  DOWNLOADS
  London phone    230      110%  base.rtb xhdpi.rtb
  Berlin phone    343      163%  base.rtb de.rtb xhdpi.rtb

  No variant was dropped.
  """

const small_plain_report = """
  The whole table has 4 resources and 6 variants in 211 bytes.

  PIECE      VARIANTS  BYTES
  base.rtb          3    145
  de.rtb            2    113
  xhdpi.rtb         1     92

  DEVICE        BYTES  OF WHOLE  DOWNLOADS
  London phone    237      113%  base.rtb xhdpi.rtb
  Berlin phone    350      166%  base.rtb de.rtb xhdpi.rtb

  No variant was dropped.
  """

test "the report gives the base's size with the names that it's saved with" with scenarios {
  (text, device_list, option, report) = each(
    (next_secret_source(), secret_devices, " --hide-names", next_hidden_report),
    ("{small_source}", small_devices, " --hide-names", small_hidden_report),
    ("{small_source}", small_devices, "", small_plain_report),
  )

  with_tool(() => {
    compile_table("t", text)
    write_file("d.txt", device_list)
    expect run_command("split t.rtb d.txt -o out{option}").stdout == "{report}\n"
  })
}

const hidden_base = """
  0x00000002 r00000002
    default = "label/pay"
  0x7f010001 r7f010001
    default = "Pay"
  0x7f010002 r7f010002
    default = @r7f010001
  0x7f01000a r7f01000a
    default = "We will never ask for your PIN or password by phone, text or email. If someone does, hang up and call the number on the back of your card."
  0x7f020001 r7f020001
  0x7f020002 r7f020002
    default = icon "res/drawable/nearest_branch_map_marker.png"
  """

test "dump and resolve show hidden names, and a value that spells a name stays" with scenarios {
  with_secrets(() => {
    expect run_command("split v1.rtb phones.txt --hide-names -o old").exit_code == 0
    expect run_command("dump old/base.rtb") == printed([hidden_base])
    expect run_command("resolve -d fr-FR-xhdpi old/base.rtb old/fr.rtb old/xhdpi.rtb") == printed([
      `0x00000002 r00000002 = "label/pay"`,
      `0x7f010001 r7f010001 = "Payer"`,
      `0x7f010002 r7f010002 = "Payer"`,
      `0x7f01000a r7f01000a = "Nous ne vous demanderons jamais votre code secret par téléphone, SMS ou courriel. Si cela arrive, raccrochez et appelez le numéro au dos de votre carte."`,
      `0x7f020001 r7f020001 = icon "res/drawable-xhdpi/contactless_debit_card_front_with_chip_and_hologram.png"`,
      `0x7f020002 r7f020002 = icon "res/drawable-xhdpi/nearest_branch_map_marker_with_opening_hours.png"`,
    ])
  })
}

test "names.csv has the real names, and is only saved if they're hidden" with scenarios {
  with_secrets(() => {
    expect run_command("split v1.rtb phones.txt --hide-names -o hidden").exit_code == 0
    expect read_file("hidden/names.csv")?.lines() == [
      "number,name",
      "0x00000002,label/debug_hint",
      "0x7f010001,label/pay",
      "0x7f010002,label/crypto_wallet_launch",
      "0x7f01000a,label/fraud_warning",
      "0x7f020001,icon/premium_metal_card",
      "0x7f020002,icon/branch_finder",
    ]

    expect run_command("split v1.rtb phones.txt -o named").exit_code == 0
    expect private_files("named").is_empty()
  })
}

test "split --hide-names refuses a missing value by its real name" with scenarios {
  with_regional_table(() => {
    ran = run_command("split t.rtb mixed.txt --hide-names -o out")
    expect ran.exit_code == 1 and ran.stderr.contains(lacks_terms)
    expect ran == run_command("split t.rtb mixed.txt -o out") and read_file("out/names.csv") is none
  })
}

test "hiding changes the base's names and its size in the lists, and nothing else" (
  variants: List<SampleVariant>,
  samples: DeviceList,
) with scenarios {
  expected = Expected { whole: table_of(variants), devices: samples.map(sample => sample.device()) }
  with_tool(() => {
    write_table("t", expected.whole)
    write_file("d.txt", expected.device_list())
    expect run_command("split t.rtb d.txt -o named --allow-missing").exit_code == 0
    ran = run_command("split t.rtb d.txt -o out --allow-missing --hide-names")
    expect ran.exit_code == 0 and ran.stderr == expected.warnings()
    sizes = Map.of(expected.pieces(), name => (name, Int(bytes_of("out/{name}").size)))
    expect report_lines(ran) == expected.report(bytes_of("t.rtb").size, sizes)
    expect read_file("out/downloads.csv") == expected.download_list(sizes)
    for name in expected.pieces()[1..] { expect bytes_of("out/{name}") == bytes_of("named/{name}") }

    var base = table_file.load(bytes_of("named/base.rtb"))
    for id in 0..4 { base.resources.names[Id(id)] = "r0000000{id}" }
    expect bytes_of("out/base.rtb") == table_file.encode(base.tag, base.resources)
  })
}

test "whatever fails, hidden pieces and their names are saved together or not at all"
    with scenarios {
  with_secrets(() => {
    check_all_or_nothing("split v1.rtb phones.txt --hide-names -o out", reads: [
      "dump out/base.rtb",
    ])
  })
}
