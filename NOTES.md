# Notes

## Open questions
- **Should the warning about unlisted phones look beyond the defaults?** It counts just what the
  defaults leave without a value. Other variants can form a cycle that only an unlisted phone meets,
  as `CA = @b` in `a` and `default = @a` in `b` do on `en-CA` if only `fr-CA` is listed and `b` has a
  French value. Nothing warns of that.

## Rules that must always hold
1. Every listed device gets the same value for every resource from the files that downloads.csv
   names for it as from the whole table, even through references.
2. Resource numbers never change, and no piece has a variant that the whole table doesn't.
3. A variant is dropped only when no listed device selects it.
4. A phone chooses by the fixed order of preferences, and never by the order in a file. It's never
   given a variant for another language, or for a region that's neither its own nor `419` with the
   phone in it.
5. No device downloads an optional piece that it takes nothing from.
6. A table or a piece reads back as it was written, using only its own string pool.
7. Every table that's compiled, split or resolved is sound: each variant and each reference has a
   named number, and each name is valid and has one number.
8. If `split` succeeds without `--allow-missing`, every listed device gets a value for every
   resource from its files, the same as from the whole table.

## Other rules that a user would notice
- A device "could select" a variant only if that variant wins there, so one that fits but always
  loses is dropped. The base keeps every default all the same.
- A screen type is a size and a density.
- An icon is a path, so the report's sizes leave out the pictures themselves.
- A device has one language, and no script such as `Hant`. List a phone once for each language that
  it should be able to switch to.
- A variant for `419` also fits a device in any of the 52 regions of Latin America and the Caribbean,
  whatever its language. A device prefers its own code, then `419`, then no region. Every other area
  fits only its own code.
- If the whole table leaves a listed device without a value, by a missing variant or a cycle of
  references, `split` exits with 1 before it prints a report or looks at the output folder. Standard
  error has a line for each such kind of device, in the list's order, and then one that names
  `--allow-missing`. With that option the lines are warnings, and the split goes ahead. `resolve`
  prints the reason in place of the value, and exits with 0.
- If the defaults alone leave some resources without a value, a `split` that succeeds ends with a
  warning that counts them and names the one with the lowest number. A `split` that fails doesn't.
- Pieces needn't resist tampering, which is the job of the app's signature. One that's edited and
  given a new checksum is accepted, and if the original is given too, the later one wins.
- `split` refuses an empty device list, two devices with one name, and a piece in place of a table.
- A line ends with LF or CR LF. A comment that goes on after any other line break, such as a lone
  CR, is refused.
- Spaces of any kind and invisible marks, such as a byte-order mark, are ignored at the ends of a
  line and around its `=`. Otherwise a device's name is kept and compared exactly as it's written.
- `split -o` replaces an empty folder with a new one, so that the pieces appear all at once. The
  folder's group and access list aren't kept, and it can't be given as `.` or by a link to it.
- `resolve` refuses pieces without their base, or from splits of different tables or device lists.
  Lists count as the same if they have the same qualifiers in the same order, whatever the names.
  It takes pieces in any order, and ignores a repeat. It doesn't refuse too few optional pieces, but
  shows what a phone with just those would see, as it does before a download ends.
- Pieces that were split before `419` fit its countries still load, but lack the variants for `419`
  that were dropped then, so split the table again. `resolve` can't tell them from new pieces of the
  same table and list.
- `compile` refuses a repeated number, name or variant, a reference to an unknown name, and an
  escape for half a character, such as a lone `\ud83d`. It replaces an existing output file, unless
  that's its source.
- Every command refuses a whole table or a base that isn't sound, and a piece that holds another
  piece's variants or the base's names, with exit code 1. An optional piece's numbers are only
  checked by `resolve`, against its base.
- A name begins with a letter, and has only ASCII letters, digits, `_`, `.` and `/`. It doesn't limit
  the kind of value that the resource has.
- `dump` and `resolve` print a string's control characters and direction marks as escapes.
- The report's percentages are rounded up, and its sizes are those of the uncompressed files.
