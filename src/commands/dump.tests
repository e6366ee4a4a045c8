import server/scenarios { run_command }
import ../main { bank, refusal, with_tool }
import ../source

test "a compiled table is dumped as source text" with scenarios {
  with_tool(() => {
    expect source.parse(run_command("dump bank.rtb").stdout) == source.parse(bank)
  })
}

test "dump says what's wrong with its file" with scenarios {
  with_tool(() => {
    expect run_command("dump x") == refusal(2, `"x": no such file or folder`)
    expect run_command("dump bank.txt")
      == refusal(1, "bank.txt: this isn't a compiled resource table")
  })
}
