// These tests run the real main on a simulated machine.
import server/scenarios {
  CommandResult, check_all_or_nothing, check_concurrent, read_file, run_command, write_file,
}

const bank: Str = embed "../example/bank.txt"

// Runs a test's commands on a machine that has the example, compiled as bank.rtb.
fn with_tool(scene: fn()) {
  scenarios.run(main, autostart: false, files: [("bank.txt", bank)], () => {
    expect run_command("compile bank.txt -o bank.rtb") == CommandResult {}
    scene()
  })
}

fn refusal(exit_code: u8, message: Str) -> CommandResult {
  CommandResult { exit_code, stderr: "ressplit: {message}\n" }
}

test "a compiled table is dumped as source text" with scenarios {
  with_tool(() => {
    expect source.parse(run_command("dump bank.rtb").stdout) == source.parse(bank)
  })
}

test "compile and dump say what's wrong with their files" with scenarios {
  with_tool(() => {
    write_file("bad.txt", "0x1 a\nfr = @b\n")
    expect run_command("compile bad.txt -o x")
      == refusal(1, "bad.txt: line 2: there's no resource named b")
    expect read_file("x") is none
    expect run_command("compile bank.rtb -o x") == refusal(1, "bank.rtb: this isn't UTF-8 text")
    expect run_command("compile bank.txt -o ./bank.txt")
      == refusal(2, "--out would replace the source")
    expect run_command("compile bank.txt -o no/x") == refusal(3, `"no/x": no such file or folder`)
    expect run_command("dump x") == refusal(2, `"x": no such file or folder`)
    expect run_command("dump bank.txt")
      == refusal(1, "bank.txt: this isn't a compiled resource table")
  })
}

test "whatever fails, a table is saved whole or not at all" with scenarios {
  with_tool(() => check_all_or_nothing("compile bank.txt -o new.rtb", reads: ["dump new.rtb"]))
}

test "a table can be read while it's compiled again" with scenarios {
  with_tool(() => {
    write_file("small.txt", "0x1 a\n")
    check_concurrent("compile small.txt -o bank.rtb", "dump bank.rtb")
  })
}
