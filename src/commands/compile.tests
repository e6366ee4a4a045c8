import server/scenarios {
  CommandResult, check_all_or_nothing, check_concurrent, read_file, read_file_bytes, run_command,
  write_file,
}
import ../main { bank, refusal, with_tool }
import ./sources { small_source }

test "compile says what's wrong with its files" with scenarios {
  with_tool(() => {
    write_file("bad.txt", "0x1 a\nfr = @b\n")
    expect run_command("compile bad.txt -o x")
      == refusal(1, "bad.txt: line 2: there's no resource named b")
    expect read_file("x") is none
    expect run_command("compile bank.rtb -o x") == refusal(1, "bank.rtb: this isn't UTF-8 text")
    expect run_command("compile bank.txt -o ./bank.txt")
      == refusal(2, "--out would replace the source")
    expect run_command("compile bank.txt -o no/x") == refusal(3, `"no/x": no such file or folder`)
  })
}

test "a comment doesn't swallow the lines that follow a carriage return" with scenarios {
  with_tool(() => {
    before = read_file_bytes("bank.rtb")
    write_file("cr.txt", bank.replace("\n", "\r"))
    expect run_command("compile cr.txt -o bank.rtb")
      == refusal(1, "cr.txt: line 1: this comment has a line break that isn't LF or CR LF")
    expect read_file_bytes("bank.rtb") == before
  })
}

test "compile refuses the variants of a resource whose first line is commented out" with scenarios {
  with_tool(() => {
    write_file("slip.txt", bank.replace("0x7f030001", "#0x7f030001"))
    expect run_command("compile slip.txt -o slip.rtb")
      == refusal(1, "slip.txt: line 22: this variant follows icon/card, which is commented out")
    expect read_file_bytes("slip.rtb") is none
  })
}

const retired_source = """
  0x1 label/pay
    default = "Pay"
  # 0x2 is kept for later
    de = "Zahlen"
  #0x4 icon/card
  #  xhdpi = icon "res/xhdpi/card.png"
  0x3 color/toolbar
    default = #0a3d62
  # 0x5 label/later
  """

test "compile takes a resource that's commented out whole, but not in part" with scenarios {
  with_tool(() => {
    write_file(
      "slip.txt",
      small_source.replace("0x4 icon/card", "# 0x4 icon/card\n# Retired in March.\n"),
    )
    expect run_command("compile slip.txt -o slip.rtb")
      == refusal(1, "slip.txt: line 12: this variant follows icon/card, which is commented out")
    write_file("gone.txt", retired_source)
    expect run_command("compile gone.txt -o gone.rtb") == CommandResult {}
  })
}

test "whatever fails, a table is saved whole or not at all" with scenarios {
  with_tool(() => check_all_or_nothing("compile bank.txt -o new.rtb", reads: ["dump new.rtb"]))
}

test "a table can be read while it's compiled again" with scenarios {
  with_tool(() => {
    write_file("small.txt", "0x1 a\n")
    check_concurrent("compile small.txt -o bank.rtb", "dump bank.rtb")
  })
}
