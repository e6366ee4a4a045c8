import server/scenarios {
  CommandResult, check_all_or_nothing, check_concurrent, read_file_bytes, run_command, write_file,
}
import ../main { bytes_of, refusal, with_releases }
import ../patch_file

// Runs a test's commands on a machine that also has the patch between the releases' French pieces.
fn with_patch(scene: fn()) {
  with_releases(() => {
    patch = patch_file.make(bytes_of("old/fr.rtb"), bytes_of("new/fr.rtb"))
    write_file("fr.patch", patch else panic("there's no patch"))
    scene()
  })
}

pub const for_another_file = "this patch was made from another file, or has already been applied"

test "apply writes the new piece, even over the old one, but only once" with scenarios {
  with_patch(() => {
    expect run_command("apply old/fr.rtb fr.patch -o fr.rtb") == CommandResult {}
    expect bytes_of("fr.rtb") == bytes_of("new/fr.rtb")
    expect run_command("apply old/fr.rtb fr.patch -o old/fr.rtb") == CommandResult {}
    expect run_command("apply old/fr.rtb fr.patch -o old/fr.rtb")
      == refusal(1, "fr.patch: {for_another_file}")
    expect bytes_of("old/fr.rtb") == bytes_of("new/fr.rtb")
  })
}

test "apply says what's wrong with its files, and writes nothing" with scenarios {
  with_patch(() => {
    write_file("short.patch", bytes_of("fr.patch")[..30])
    expect run_command("apply old/fr.rtb short.patch -o x")
      == refusal(1, "short.patch: this patch is damaged or incomplete")
    expect run_command("apply fr.patch old/fr.rtb -o x")
      == refusal(1, "old/fr.rtb: this isn't a patch")
    for other in ["old/de.rtb", "bank.txt"] {
      expect run_command("apply {other} fr.patch -o x")
        == refusal(1, "fr.patch: {for_another_file}")
    }

    for files in ["gone fr.patch", "old/fr.rtb gone"] {
      expect run_command("apply {files} -o x") == refusal(2, `"gone": no such file or folder`)
    }

    expect read_file_bytes("x") is none
    expect run_command("apply old/fr.rtb fr.patch").exit_code == 2
    expect run_command("apply old/fr.rtb fr.patch -o no/x")
      == refusal(3, `"no/x": no such file or folder`)
  })
}

test "whatever fails, a piece is patched whole or not at all" with scenarios {
  with_patch(() => {
    check_all_or_nothing("apply old/fr.rtb fr.patch -o old/fr.rtb", reads: ["dump old/fr.rtb"])
  })
}

test "a piece can be read while it's patched" with scenarios {
  with_patch(() => check_concurrent("apply old/fr.rtb fr.patch -o old/fr.rtb", "dump old/fr.rtb"))
}
