# Notes

## Open questions
- **Does "could select" mean that a variant fits a device, or that it wins there?** We take it to
  mean that it wins, since the order of preferences is fixed. A variant that fits a listed device,
  but always loses to a better one, is dropped.
- **What should a phone that isn't listed see?** The spec promises it nothing. So that it has
  something to show, the base keeps every default variant, even one that no listed device selects.
  A resource with no default, such as the example's `icon/card`, may still have no value there.
- **What is a "screen type"?** We take it to be a screen's size class and its density.
- **Is an icon's picture inside the table?** We store its path, so the report's sizes leave out the
  pictures themselves.
- **Can a phone have several languages?** A listed device has one, with no script such as `Hant`.
  List a phone once for each language that it should be able to switch to.
- **Is Mexico in `419`, Latin America?** We only match a region's own code, so an `es-MX` phone gets
  `es` and not `es-419`, which is dropped unless a device is listed as `es-419`. The alternative is
  a table of the countries in each area.
- **Should `resolve` refuse a device that lacks one of its pieces?** Without `fr.rtb`, a French
  phone is shown in the default language with no warning. To notice, the base would have to list
  the pieces.
- **Do pieces have to resist tampering?** We assume not. A piece that's edited and given a new
  checksum is accepted, and if the original is given too, the later one wins. The alternative is a
  signed list of the pieces' hashes.
- **Should a split fail if it leaves a listed device without a value?** It only warns, since the
  whole table has the same gap, so a build that only looks at the exit code would ship it.

## Rules that must always hold
1. Every listed device gets the same value for every resource from the files that downloads.csv
   names for it as from the whole table, even through references.
2. Resource numbers never change, and no piece has a variant that the whole table doesn't.
3. A variant is dropped only when no listed device selects it.
4. A phone chooses by the fixed order of preferences, and never by the order in a file. It's never
   given a variant for another language or region.
5. No device downloads an optional piece that it takes nothing from.
6. A table or a piece reads back as it was written, using only its own string pool.
7. Every table that's compiled, split or resolved is sound: each variant and each reference has a
   named number, and each name is valid and has one number.

## Other rules that a user would notice
- If the whole table leaves a listed device without a value, by a missing variant or a cycle of
  references, `split` warns on standard error and still succeeds. `resolve` prints the reason in
  place of the value.
- `split` refuses an empty device list, two devices with one name, and a piece in place of a table.
- A line ends with LF or CR LF. A comment that goes on after any other line break, such as a lone
  CR, is refused.
- Spaces of any kind and invisible marks, such as a byte-order mark, are ignored at the ends of a
  line and around its `=`. Otherwise a device's name is kept and compared exactly as it's written.
- `split -o` replaces an empty folder with a new one, so that the pieces appear all at once. The
  folder's group and access list aren't kept, and it can't be given as `.` or by a link to it.
- `resolve` refuses pieces without their base, or from splits of different tables or device lists.
  Lists count as the same if they have the same qualifiers in the same order, whatever the names.
  It takes pieces in any order, and ignores a repeat. It doesn't refuse too few optional pieces, but
  shows what a phone with just those would see.
- `compile` refuses a repeated number, name or variant, a reference to an unknown name, and an
  escape for half a character, such as a lone `\ud83d`. It replaces an existing output file, unless
  that's its source.
- Every command refuses a whole table or a base that isn't sound, and a piece that holds another
  piece's variants or the base's names, with exit code 1. An optional piece's numbers are only
  checked by `resolve`, against its base.
- A name begins with a letter, and has only ASCII letters, digits, `_`, `.` and `/`. It doesn't limit
  the kind of value that the resource has.
- `dump` and `resolve` print a string's control characters and direction marks as escapes.
- The report's percentages are rounded up, and its sizes are those of the uncompressed files.
