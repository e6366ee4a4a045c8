#!/bin/sh
# Splits and updates a table that's far larger than a real app's, and follows very long chains of
# references.
set -eu

# 20,000 resources in 40 languages or 4 densities, and 10,000 devices of 400 kinds.
awk 'function language(n) { return sprintf("%c%c", 97 + int(n / 26), 97 + n % 26) }
BEGIN {
  for (id = 0; id < 20000; id++) {
    printf "0x%x r%d\n", id, id
    if (id % 10 == 9) {
      printf "default = @r%d\n", id - 1
    } else if (id % 10 == 8) {
      for (dpi = 160; dpi <= 640; dpi += 160) printf "%ddpi = icon \"%d/%d.png\"\n", dpi, dpi, id
    } else {
      printf "default = \"Label %d\"\n", id
      for (n = 0; n < 40; n++) printf "%s = \"Label %d in language %d\"\n", language(n), id, n
    }
  }
  for (n = 0; n < 10000; n++) {
    printf "d%d = %s-%ddpi\n", n, language(n % 40), 120 + int(n / 40) % 10 * 40 > "devices.txt"
  }
}' > large.txt

"$PROGRAM" compile large.txt -o large.rtb
"$PROGRAM" split large.rtb devices.txt -o pieces > report 2> errors
echo "ressplit: warning: a phone that isn't listed may have no value for 4,000 resources, starting with r8" |
  cmp - errors
grep -q '^xxxhdpi  *2,000$' report

# The folder has just the pieces that the report lists, at the sizes that it gives.
tr -d , < report | awk '$1 ~ /[.]rtb$/ { print $3, "pieces/" $1 }' | sort > reported
wc -c pieces/*.rtb | awk '$2 != "total" { print $1, $2 }' | sort | cmp - reported

# The variants in the pieces and the 2,000 that were dropped add up to the whole table's.
[ "$(tr -d , < report | awk '$1 ~ /[.]rtb$/ { kept += $2 } END { print kept }')" = 664000 ]
grep -q ' 20,000 resources and 666,000 variants ' report

whole=$(wc -c < large.rtb)
for name in d0 d4321 d9999; do
  device=$(sed -n "s/^$name = //p" devices.txt)
  files=$(awk -F, -v name="$name" '$1 == name { print "pieces/" $3 }' pieces/downloads.csv)
  "$PROGRAM" resolve -d "$device" large.rtb > from_whole
  "$PROGRAM" resolve -d "$device" $files > from_pieces
  cmp from_whole from_pieces
  [ "$(grep -c '"$' from_pieces)" = 20000 ]
  bytes=$(cat $files | wc -c)
  tr -d , < report | grep -q "^$name  *$((bytes))  *$(((100 * bytes + whole - 1) / whole))% "
done

# Hiding the names changes only the base, and names.csv gives them back.
"$PROGRAM" split large.rtb devices.txt -o hidden --hide-names > report 2> hidden_errors
cmp errors hidden_errors
diff -r -x base.rtb -x downloads.csv -x names.csv -x names.crc pieces hidden
awk 'BEGIN { print "number,name"; for (id = 0; id < 20000; id++) printf "0x%08x,r%d\n", id, id }' |
  cmp - hidden/names.csv
[ "$("$PROGRAM" dump hidden/base.rtb | grep -c '^0x\([0-9a-f]\{8\}\) r\1$')" = 20000 ]
"$PROGRAM" update pieces hidden > report
[ "$(grep -c '^d[0-9]*  *20,000  *[0-9]*  base.patch$' report)" = 10000 ]

# The next release changes a letter of one translation, and adds a label at the top.
{
  printf '0x10000 extra\ndefault = "Extra"\n'
  sed 's/"Label 0 in language 1"/"label 0 in language 1"/' large.txt
} > next.txt

"$PROGRAM" compile next.txt -o next.rtb
"$PROGRAM" split next.rtb devices.txt -o next > report 2> errors
"$PROGRAM" update pieces next -o up > report
[ "$(grep -c '^d[0-9]*  *1  *1  base.patch ' report)" = 9750 ]
[ "$(grep -c '^d[0-9]*  *2  *1  base.patch .*ab.patch' report)" = 250 ]

# The folder has just the files that are fetched, at the listed sizes.
awk -F, 'NR > 1 { print $4, "up/" $3 }' up/updates.csv | sort -u > listed
wc -c up/* | awk '$2 != "total" && $2 != "up/updates.csv" { print $1, $2 }' | sort | cmp - listed

# The last of the 10,000 devices loses its last row.
cp -R next cut
sed '$d' next/downloads.csv > cut/downloads.csv
code=0
"$PROGRAM" update pieces cut > report 2> errors || code=$?
[ "$code" = 1 ]
grep -q "d9999 needs $(tail -n 1 next/downloads.csv | cut -d, -f3)," errors

for patch in up/*.patch; do
  piece=$(basename "$patch" .patch).rtb
  "$PROGRAM" apply "pieces/$piece" "$patch" -o "pieces/$piece"
done

cp next/downloads.csv pieces/
diff -r pieces next

# One chain of 200,000 references, which ends in English and is a cycle in French.
awk 'BEGIN {
  for (id = 1; id < 200000; id++) printf "0x%x r%d\ndefault = @r%d\n", id, id, id + 1
  printf "0x%x r%d\ndefault = \"end\"\nfr = @r1\n", id, id
}' > chain.txt

"$PROGRAM" compile chain.txt -o chain.rtb
[ "$("$PROGRAM" resolve -d en-mdpi chain.rtb | grep -c '"end"')" = 200000 ]
[ "$("$PROGRAM" resolve -d fr-mdpi chain.rtb | grep -c circular)" = 200000 ]

printf 'London = en-mdpi\nParis = fr-mdpi\n' > two.txt
code=0
"$PROGRAM" split chain.rtb two.txt > report 2> errors || code=$?
[ "$code" = 1 ]
grep -q '^ressplit: the whole table gives fr-normal-mdpi no value for 200,000 resources, starting with r1$' errors
