# Reviews

## 2027-01-09, at 7920d26

### What was tried
- 600 random pairs of releases, with and without `--hide-names`, against a separate model of
  README.md's rules. What `resolve` prints from the pieces, `split`'s exit code, CHANGED, and the
  files after following `updates.csv` all agreed.
- Odd strings, numbers, qualifiers and device names, an empty table, and compiling what `dump` prints.
- A patch and a base cut short or changed at every byte, and a download list cut at every byte.
- Links, pipes, a full disk for the report, a patch applied twice, and four splits into one folder at
  once.
- The 24 MB table with every label changed, and in reverse order. Each command took under 7 seconds.
  Removing 20 labels of 52 variants each from 5,000 cost a device about 1,600 bytes.

### Bugs

**1. One new translation costs a device 138 KB, where under 4,000 bytes is promised.**

    awk 'BEGIN { for (i = 1; i <= 5000; i++)
      printf "0x%x label/l%d\ndefault = \"Check number %d\"\nen-GB = \"Cheque number %d\"\n", i, i, i, i
    }' > v1.txt
    { cat v1.txt; echo 'en-US = "Zip"'; } > v2.txt
    printf 'London = en-GB-xhdpi\nBoston = en-US-xhdpi\n' > phones.txt
    for v in v1 v2; do
      tmp/main compile $v.txt -o $v.rtb && tmp/main split $v.rtb phones.txt -o $v
    done
    tmp/main update v1 v2 -o up

- Right answer: Boston fetches under 4,000 bytes beyond the new text. The device list is the same, one
  label among 5,000 changed, and each default comes first. NOTES.md allows one exception, a change in
  the order of qualifiers, and README.md says that writing defaults first avoids it.
- What it did: it exits with 0, and has the row `Boston,download,en.rtb,138475`. That's all 5,000
  British labels, none of which Boston uses. Likewise, one new label with an `hdpi` variant made an
  `xhdpi` phone fetch 22 KB, with all 800 `hdpi` icons.
- The rule that a device downloads a new piece whole is the owner's too, so the two rules conflict
  here. The owner accepted the limit that README.md gives, which doesn't include this case.

**2. With a download list that's cut short, `update` tells a phone to delete pieces that it needs,
and gives no warning.**

Split example/bank.txt for example/devices.txt into `old`, and again into `new` with `Bon retour`
changed to `Bonjour`. Remove the last two lines of `new/downloads.csv`, as an interrupted copy might.
Then run `tmp/main update old new -o up`.

- Right answer: exit with 1, and save nothing. `split` couldn't have written these rows for these
  pieces, and nothing changed for the Berlin phone.
- What it did: it exits with 0, with nothing on standard error, and has the rows
  `Berlin phone,delete,de.rtb,0` and `Berlin phone,delete,xhdpi.rtb,0`. The report shows no deletions,
  only a CHANGED of 4. With the base alone, that phone shows the fraud warning in English, and has no
  `icon/card`.
- It takes a cut at the end of a row, just before or after the line break: 22 of the 572 places in
  this list lost rows and were accepted. If whole devices are lost, they do get the warning that
  they're no longer listed.

### For the owner to decide
Each of these was seen, and all but the last two follow from a limit in README.md or NOTES.md.
- **Another release's `names.csv` lets swapped numbers through.** Swap the numbers of `label/pay` and
  `label/cancel`, and split both releases with `--hide-names`. `update` refuses that. Copy the old
  `names.csv` into the new folder, as someone who has lost it might, and `update` exits with 0, so Pay
  and Cancel change places.
- **A number can be reused over two updates.** Remove `0x2 label/cancel` in one release, and add
  `0x2 label/confirm` in the next. Both updates pass.
- **A device whose name begins with `#` is a comment.** With `#1 seller = de-DE-xhdpi` in the list,
  `split` succeeds and drops German. Only the report shows it.
- **`update` refuses an ordinary split whose real names are all `r` and their number,** though the
  ticket says that every answer without `--hide-names` stays as it is. This is the open question in
  NOTES.md. Compiling the `dump` of a hidden base gives such a table.
- **`update` can't read a folder whose files are links to somewhere outside it.** It exits with 2,
  and gives advice about package.stet that's no use to a user. A link to the folder itself works.
- **`update` is slow if very many resources refer to one very long label.** With 20,000 references to
  1 MB and 400 kinds of device it took 213 seconds, and `split` took 1. It isn't counted as a bug,
  since no real table is like that: 1,000 references to 100 KB took under a second.

### What's called proved
Two slips were made in a scratch copy, and the claims about `update` that were tried still proved:
every `delete` row naming `base.rtb`, and hidden names being taken for real ones. README.md now says
that those parts are only tested.

## 2027-01-09, a second review, at 60a390c

The code hasn't changed since the review above, so its two bugs are still open.

### What was tried
- 6,000 random strings and escapes in a source, against another JSON reader, and malformed numbers,
  colors and qualifiers. Each was read as written or refused.
- Updating from folders that three earlier builds saved (ba51f42, 7ca76ff and cd7ca3a), and from lists
  with CR LF and a byte-order mark, as a spreadsheet saves them.
- Folder names with spaces, quotes or invalid UTF-8, each way of writing `-o`, a private output folder,
  one kind of file given as another, and compiling over the source through a link.
- Writes that fail in `split`, `update` and `apply`, and four `apply`s to one file at once. No file was
  lost or left half written.
- Other shapes of large input: 300,000 devices, 4,800 pieces, 80 languages for 4,800 kinds of device, a
  label of 20 million characters, a chain of 300,000 references that becomes a cycle, and 200,000
  resources shuffled. No command took over 5 seconds or 400 MB.
- Patch sizes when a device has many pieces, or a label has many variants.

### Bugs

**3. Patches alone can pass the promised 4,000 bytes, though no qualifier changes its place.** This is
minor: it takes an unusual table, and the patches still give the right files. Unlike bug 1, no piece is
downloaded whole. Make either input below, and then run:

    for v in v1 v2; do
      tmp/main compile $v.txt -o $v.rtb && tmp/main split $v.rtb phones.txt -o $v
    done
    tmp/main update v1 v2 -o up

(a) One character is added to one label, and the device has 61 pieces.

    for v in 1 2; do awk -v v=$v 'BEGIN {
      split("|fr-", l, "|"); split("|small-|normal-|large-|xlarge-", s, "|")
      split("ldpi mdpi hdpi xhdpi xxhdpi xxxhdpi", d)
      printf "0x0 label/pay\ndefault = \"Pay%s\"\n", v == 2 ? "!" : ""
      for (i = 1; i < 5000; i++)
        printf "0x%x label/l%d\ndefault = \"Label %d\"\n%s%s%s = \"Other %d\"\n",
          i, i, i, l[1 + i % 2], s[1 + i % 5], d[1 + int(i / 10) % 6], i
    }' > v$v.txt; done
    echo 'Tablet = fr-FR-xlarge-xhdpi' > phones.txt

(b) 20 labels change, and each has a variant for 52 regions. They're references, so no text is new.

    regions=$(grep -E '^    (AG|GY) ' README.md | xargs)   # the 52 regions of 419
    for v in 1 2; do awk -v v=$v -v regions="$regions" 'BEGIN {
      n = split(regions, r)
      for (i = 1; i <= 5000; i++) {
        printf "0x%x label/l%d\ndefault = \"Label %d\"\n", i, i, i
        if (i > 200) for (j = 1; j <= n; j++)
          printf "es-%s = @label/l%d\n", r[j], j + (v == 2 && i % 240 == 0 ? 100 : 0)
      }
    }' > v$v.txt; done
    for r in $regions; do echo "$r = es-$r-xhdpi"; done > phones.txt

- Right answer: under 4,000 bytes beyond the new text, by NOTES.md. In both, the device list is the
  same, at most 20 labels among 5,000 changed, and every resource has its default first. So the one
  exception that the owner accepted doesn't apply.
- What it did: it exits with 0. In (a) the tablet's rows add up to 4,610 bytes, of which 4,500 are for
  the 60 pieces in which no variant changed. In (b) each device's add up to 5,035.
- With 40 pieces a table like (a) cost 3,064 bytes, and with 40 regions (b) cost 3,934. Four-letter
  labels in place of references also went over at 52 regions, by about 2,000 bytes.

### For the owner to decide
Each of these was seen, and none breaks a rule in README.md or NOTES.md.
- **Forgetting `--hide-names` once gives away every name, with no warning.** Split one release with
  the option and the next without it. `update` exits with 0 and nothing on standard error, and
  `base.patch` carries all the real names to every phone. Only a high CHANGED hints at it.
- **Commenting out only a resource's first line gives its variants to the one above.** Put `#` before
  `0x7f030001 icon/card` in example/bank.txt. `compile` and `split` succeed with no warning, and the
  London phone's `color/toolbar` is `icon "res/xxhdpi/card.png"`. It's refused only if the two
  resources have a variant with the same qualifiers, or something refers to the lost name.
- **If just one of two hidden releases has lost `names.csv`, `update` doesn't say so.** It rightly
  exits with 1, but has a line for every resource, such as `0x7f010001 was r7f010001 and is now
  label/greeting`, and never mentions the file.
- **Hidden pieces still depend on the real names, through the split's id.** Renaming one resource
  changes 12 bytes of a hidden base. Someone who has all the rest of the table and the device list
  could use that to check a guess at a new name. The ticket's rule that the optional pieces stay byte
  for byte the same leaves no choice about this.
