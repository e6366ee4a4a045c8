# Notes

## Open questions
None.

## Rules that must always hold
1. Every listed device gets the same value for every resource from the files that downloads.csv
   names for it as from the whole table, even through references.
2. Resource numbers never change, and no piece has a variant that the whole table doesn't.
3. A variant is dropped only when no listed device selects it.
4. A phone chooses by the fixed order of preferences, and never by the order in a file. It's never
   given a variant for another language, or for a region that's neither its own nor `419` with the
   phone in it.
5. No device downloads an optional piece that it takes nothing from.
6. A table or a piece reads back as it was written, using only its own string pool.
7. Every table that's compiled, split or resolved is sound: each variant and each reference has a
   named number, and each name is valid and has one number.
8. If `split` succeeds without `--allow-missing`, every listed device gets a value for every
   resource from its files, the same as from the whole table.
9. A device that has its OLD files and follows its rows in updates.csv ends with exactly its NEW
   files, byte for byte.
10. `update` never succeeds if a name's number, or a number's name, differs between the two releases.
    That goes by the real names, even if they're hidden, and whichever names.csv it finds.
11. With `--hide-names`, a resource's name in a piece depends on its number alone.
12. Each listed device downloads the same variants, under the same numbers, with `--hide-names` as
    without it.
13. `update` never tells a device to delete a piece that's in NEW and that it selects from.

## Other rules that a user would notice
- A device "could select" a variant only if that variant wins there, so one that fits but always
  loses is dropped. The base keeps every default all the same.
- A screen type is a size and a density.
- An icon is a path, so the report's sizes leave out the pictures themselves.
- A device has one language, and no script such as `Hant`. List a phone once for each language that
  it should be able to switch to.
- A variant for `419` also fits a device in any of the 52 regions of Latin America and the Caribbean,
  whatever its language. A device prefers its own code, then `419`, then no region. Every other area
  fits only its own code.
- If the whole table leaves a listed device without a value, by a missing variant or a cycle of
  references, `split` exits with 1 before it prints a report or looks at the output folder. Standard
  error has a line for each such kind of device, in the list's order, and then one that names
  `--allow-missing`. With that option the lines are warnings, and the split goes ahead. `resolve`
  prints the reason in place of the value, and exits with 0.
- If the defaults alone leave some resources without a value, a `split` that succeeds ends with a
  warning that counts them and names the one with the lowest number. A `split` that fails doesn't.
  It looks at the defaults alone, so not at a cycle of other variants that only an unlisted phone
  meets.
- Pieces needn't resist tampering, which is the job of the app's signature. One that's edited and
  given a new checksum is accepted, and if the original is given too, the later one wins.
- `split` refuses an empty device list, two devices with one name, and a piece in place of a table.
- A line ends with LF or CR LF. A comment that goes on after any other line break, such as a lone
  CR, is refused.
- Spaces of any kind and invisible marks, such as a byte-order mark, are ignored at the ends of a
  line, around its `=` and among a comment's leading `#`s. Otherwise a device's name is kept and
  compared exactly as it's written.
- `split -o` replaces an empty folder with a new one, so that the pieces appear all at once. The
  folder's group and access list aren't kept, and it can't be given as `.` or by a link to it.
- `resolve` refuses pieces without their base, or from splits of different tables or device lists.
  Lists count as the same if they have the same qualifiers in the same order, whatever the names.
  It takes pieces in any order, and ignores a repeat. It doesn't refuse too few optional pieces, but
  shows what a phone with just those would see, as it does before a download ends.
- Pieces that were split before `419` fit its countries still load, but lack the variants for `419`
  that were dropped then, so split the table again. `resolve` can't tell them from new pieces of the
  same table and list. `update` refuses such a folder if a device would now select from a piece there
  that its rows leave out.
- A split has the same id with `--hide-names` as without it, so `resolve` takes pieces from both
  together. Given both bases, it shows the later one's names.
- `compile` refuses a repeated number, name or variant, a reference to an unknown name, and an
  escape for half a character, such as a lone `\ud83d`. It replaces an existing output file, unless
  that's its source.
- Every command refuses a whole table or a base that isn't sound, and a piece that holds another
  piece's variants or the base's names, with exit code 1. An optional piece's numbers are only
  checked by `resolve`, against its base.
- A name begins with a letter, and has only ASCII letters, digits, `_`, `.` and `/`. It doesn't limit
  the kind of value that the resource has.
- `dump` and `resolve` print a string's control characters and direction marks as escapes.
- The report's percentages are rounded up, and its sizes are those of the uncompressed files.
- With the same device list, 20 labels changed, added or removed anywhere among 5,000 cost a device
  under 4,000 bytes beyond their new names and text. The owner's promise doesn't cover a piece that's
  new to a device (138 KB for one translation), dozens of pieces on one device (4,610 bytes with 61),
  dozens of variants of each label (5,035 bytes with 52), or an edit that reorders the qualifiers, as
  README.md describes. A piece's order follows the source, and isn't to be fixed.
- `update` exits with 2 if a download list or a piece that it names can't be read. It exits with 1 for
  a malformed list, a piece that's damaged or isn't as listed, a folder that mixes splits, or files
  that `resolve` would refuse. It then prints no report and saves nothing. It checks OLD, then NEW,
  then the numbers, and the output folder last. Missing values don't stop it.
- A file that no row names is ignored, unless it's a valid piece, under its own name, with the base's
  split id. To find out, `update` reads each file that's named as a piece which could fit a listed
  device, and exits with 2 if it can't, or can't list the folder. It passes over folders, pipes, and
  links that lead nowhere or out of the folder. Of the devices that lack a piece it names the first
  in the list, with the first such piece by name.
- A download list is malformed if `split` couldn't have written its rows: if there are none, a file
  isn't named as a piece is, or a device has a file twice, two sets of qualifiers or rows that aren't
  together.
- `update` reads a folder's `names.csv` only if the base has resources, and each is named `r` and its
  number. It exits with 2 if the list is there but can't be read, and with 1 unless it has the
  heading and then a row for each of the base's numbers, in order, with a valid name of its own.
  Without the list it exits with 1 and one line, before it looks at the next folder or any number. So
  a table whose real names all look hidden has to be split with `--hide-names`.
- `names.crc` is read after `names.csv`, and `update` exits with 2 if it's there but can't be read. It
  covers the list's rows, so other line endings or quotes make no difference. One from another split
  is refused even if the rows are the same.
- A release with no resources neither hides names nor has real ones, so `update` doesn't warn of it.
- The rows of updates.csv follow NEW's download list, and a device's deletions come after its other
  rows, in OLD's order. `bytes` is 0 for `keep` and `delete`.
- CHANGED and KB have commas from 1,000 up, as the figures in `split`'s report do.
- A new piece that's valid, but isn't laid out as `split` writes it, is downloaded and never patched.
- A patch needn't resist tampering, any more than a piece. `apply` replaces an existing output file,
  even its own patch.
