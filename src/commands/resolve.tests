import server/scenarios { run_command, write_file }
import ../listing
import ../main {
  bank, bytes_of, compile_table, make_release, printed, refusal, rows_of, with_releases, with_tool,
}
import ../qualifiers { device_text, parse_config }
import ../samples { SampleDevice, SampleVariant, table_of }
import ../table_file
import ./sources { regional }

test "resolve prints each resource's final value" with scenarios {
  with_tool(() => {
    expect run_command("resolve -d en-CA-200dpi bank.rtb").stdout.lines() == [
      `0x7f010001 label/greeting = "Welcome back"`,
      `0x7f010002 label/fraud_warning = "We will never ask for your PIN or password by phone, text or email."`,
      `0x7f010003 label/home_title = "Welcome back"`,
      `0x7f020001 color/brand = #c8102e`,
      `0x7f020002 color/toolbar = #c8102e`,
      `0x7f030001 icon/card = icon "res/xhdpi/card.png"`,
    ]
  })
}

test "a phone in Mexico gets Latin America's variants, and one in the US doesn't" with scenarios {
  with_tool(() => {
    compile_table("t", regional)
    expect run_command("resolve -d es-MX-large-xhdpi t.rtb") == printed([
      `0x00000001 label/computer = "Computadora"`,
      `0x00000002 label/atm = "Cajero MX"`,
      `0x00000003 label/fee = "Comisión"`,
      `0x00000004 color/brand = #008000`,
      `0x00000005 label/terms = "Condiciones"`,
      `0x00000006 label/footer = "Condiciones"`,
    ])
    expect run_command("resolve -d es-US-large-xhdpi t.rtb") == printed([
      `0x00000001 label/computer = "Ordenador"`,
      `0x00000002 label/atm = "Cajero"`,
      `0x00000003 label/fee = "Comisión"`,
      `0x00000004 color/brand = #ffffff`,
      `0x00000005 label/terms = "Condiciones"`,
      `0x00000006 label/footer = "Condiciones"`,
    ])
  })
}

test "the files that downloads.csv lists resolve as the whole table does" (
  variants: List<SampleVariant>,
  samples: [SampleDevice; 3],
) with scenarios {
  qualifiers = samples.map(sample => device_text(sample.device()))
  with_tool(() => {
    compile_table("t", listing.source_text(table_of(variants)))
    write_file("d.txt", "d0 = {qualifiers[0]}\nd1 = {qualifiers[1]}\nd2 = {qualifiers[2]}")
    expect run_command("split t.rtb d.txt -o out --allow-missing").exit_code == 0
    for at, device in qualifiers {
      files = rows_of("out/downloads.csv", "d{at}").map(row => "out/{row[2]}").join(" ")
      from_whole = run_command("resolve -d {device} t.rtb")
      expect from_whole.exit_code == 0
      expect run_command("resolve -d {device} {files}") == from_whole
    }
  })
}

test "resolve takes pieces in any order, twice, or from a repeat of the split" with scenarios {
  with_tool(() => {
    for folder in ["a", "b"] { make_release(folder, bank) }
    from_whole = run_command("resolve -d fr-FR-420dpi bank.rtb")
    expect from_whole.stdout.contains("Bon retour")
    for files in [
      "a/xxhdpi.rtb a/fr.rtb a/base.rtb",
      "a/fr.rtb a/base.rtb a/xxhdpi.rtb a/fr.rtb a/base.rtb",
      "a/base.rtb b/fr.rtb b/xxhdpi.rtb",
      "a/base.rtb a/de.rtb a/fr.rtb a/large.rtb a/xhdpi.rtb a/xxhdpi.rtb",
    ] {
      expect run_command("resolve -d fr-FR-420dpi {files}") == from_whole
    }

    expect run_command("resolve -d fr-FR-420dpi a/base.rtb").stdout.contains("Welcome back")
  })
}

test "resolve refuses files that don't belong together, and half a device" with scenarios {
  with_tool(() => {
    make_release("a", bank)
    make_release("b", bank, "Paris = fr-FR-mdpi")
    expect run_command("resolve -d fr-mdpi a/base.rtb b/fr.rtb")
      == refusal(1, "these pieces come from different splits")
    expect run_command("resolve -d fr-mdpi a/fr.rtb")
      == refusal(1, "the base is missing from these pieces")
    expect run_command("resolve -d fr-mdpi a/base.rtb bank.rtb")
      == refusal(1, "a whole table can't be combined with other files")
    expect run_command("resolve -d fr bank.rtb")
      == refusal(2, "--device: a device needs a language and a density, as in fr-xhdpi")
  })
}

test "resolve refuses pieces of two tables, even if they differ by one letter" with scenarios {
  with_releases(() => {
    for files in [
      "old/base.rtb new/fr.rtb",
      "new/fr.rtb old/base.rtb",
      "old/base.rtb old/fr.rtb new/xxhdpi.rtb",
      "old/base.rtb new/base.rtb",
    ] {
      expect run_command("resolve -d fr-mdpi {files}")
        == refusal(1, "these pieces come from different splits")
    }

    expect run_command("resolve -d fr-mdpi old.rtb new.rtb")
      == refusal(1, "a whole table can't be combined with other files")
  })
}

test "resolve refuses a piece that uses a number which its base doesn't name" with scenarios {
  with_tool(() => {
    make_release("out", bank)
    var piece = table_file.load(bytes_of("out/fr.rtb"))
    piece.resources.put(0x7f010001, parse_config("fr"), :reference(9))
    write_file("out/fr.rtb", table_file.encode(piece.tag, piece.resources))
    expect run_command("resolve -d fr-mdpi out/base.rtb out/fr.rtb")
      == refusal(1, "these pieces don't fit their base: 0x00000009 is used, but has no name")
  })
}
