# Notes

## Open questions
None.

## Rules that must always hold
1. Every listed device gets the same value for every resource from the files that `downloads.csv`
   names for it as from the whole table, even through references. If `split` succeeds without
   `--allow-missing`, none of those values is missing.
2. Resource numbers never change. No piece has a variant that the whole table doesn't, and `update`
   never succeeds if a name's number, or a number's name, differs between the two releases. That
   goes by the real names, even if they're hidden, and whichever `names.csv` it finds.
3. A variant is dropped only when no listed device selects it.
4. A phone chooses by the fixed order of preferences, and never by the order in a file. It's never
   given a variant for another language, or for a region that's neither its own nor `419` with the
   phone in it.
5. No device downloads an optional piece that it takes nothing from.
6. A table or a piece reads back as it was written, using only its own string pool.
7. Every table that's compiled, split or resolved is sound: each variant and each reference has a
   named number, and each name is valid and has one number.
8. A device that has its OLD files and follows its rows in `updates.csv` ends with exactly its NEW
   files, byte for byte. It's never told to delete a piece that's in NEW and that it selects from.
9. With `--hide-names`, a resource's name in a piece depends on its number alone, and each listed
   device downloads the same variants, under the same numbers, as without the option.

## Other rules that a user would notice

### Sources and device lists
- A name begins with a letter, and has only ASCII letters, digits, `_`, `.` and `/`. It doesn't limit
  the kind of value that the resource has.
- A device has one language, and no script such as `Hant`. List a phone once for each language that
  it should be able to switch to.
- A line ends with LF or CR LF. A comment that goes on after any other line break, such as a lone
  CR, is refused.
- Spaces of any kind and invisible marks, such as a byte-order mark, are ignored at the ends of a
  line, around its `=` and among a comment's leading `#`s. Otherwise a device's name is kept and
  compared exactly as it's written.
- `compile` refuses a repeated number, name or variant, a reference to an unknown name, and an
  escape for half a character, such as a lone `\ud83d`. It replaces an existing output file, unless
  that's its source.

### `split`
- It refuses an empty device list, two devices with one name, and a piece in place of a table.
- It checks for missing values before it looks at the output folder. Standard error has a line for
  each kind of device that lacks one, in the list's order, and a refusal then names `--allow-missing`.
- A line about missing values counts the resources, and names the one with the lowest number.
- The report's sizes are those of the uncompressed files. An icon is a path, so they leave out the
  pictures themselves.
- `-o` replaces an empty folder with a new one, so that the pieces appear all at once. The folder's
  group and access list aren't kept, and it can't be given as `.` or by a link to it.

### Tables and pieces
- An optional piece's numbers are only checked along with its base, so `dump` doesn't check them.
- Two splits have the same id if they have the same table, and the same qualifiers in the same order.
  The devices' names and `--hide-names` make no difference to it.
- `resolve` ignores a repeated piece. If two differ, as a hidden base and a plain one do, or a piece
  and a copy that was edited and given a new checksum, the later one wins.
- `resolve` doesn't refuse too few optional pieces, but shows what a phone with just those would see,
  as it does before a download ends. Where a value is missing it prints the reason, and exits with 0.
- `dump` and `resolve` print a string's control characters and direction marks as escapes.
- Pieces that were split before `419` fit its countries load, but lack the variants for `419` that
  were dropped then, so split the table again. `resolve` can't tell them from new pieces of the same
  table and list. `update` refuses such a folder if a device would now select from a piece there that
  its rows leave out.

### `update` and `apply`
- `update` checks OLD, then NEW, then the numbers, and the output folder last. If it refuses, it
  prints no report and saves nothing. Missing values don't stop it.
- It exits with 1 for a malformed download list, a piece that's damaged or isn't as listed, a folder
  that mixes splits, or files that `resolve` would refuse.
- A download list is malformed if `split` couldn't have written its rows: if there are none, a file
  isn't named as a piece is, or a device has a file twice, two sets of qualifiers or rows that aren't
  together.
- A file that no row names is ignored, unless it's a valid piece, under its own name, with the base's
  split id. To find out, `update` reads each file that's named as a piece which could fit a listed
  device, and exits with 2 if it can't, or can't list the folder. It passes over folders, pipes, and
  links that lead nowhere or out of the folder. Of the devices that lack a piece it names the first
  in the list, with the first such piece by name.
- `names.csv` is only read if the base hides its names, and `names.crc` after it. The list is refused
  unless it has the heading and then a row for each of the base's numbers, in order, with a valid
  name of its own.
- `names.crc` covers the list's rows, so other line endings or quotes make no difference. One from
  another split is refused even if the rows are the same.
- A release with no resources neither hides names nor has real ones, so `update` doesn't warn of it.
- The rows of `updates.csv` follow NEW's download list, and a device's deletions come after its other
  rows, in OLD's order. `bytes` is 0 for `keep` and `delete`.
- CHANGED and KB have commas from 1,000 up, as the figures in `split`'s report do.
- A new piece that's valid, but isn't laid out as `split` writes it, is downloaded and never patched.
- `apply` replaces an existing output file, even its own patch.
