#!/bin/sh
# Tests the output and exit codes of the built program, $PROGRAM. It runs in an empty folder.
set -eu

# Runs a command, saves what it prints in the files out and err, and checks its exit code.
expect_exit() {
  expected_code=$1
  shift
  code=0
  "$@" > out 2> err || code=$?
  if [ "$code" != "$expected_code" ]; then
    echo "$*: expected exit code $expected_code, but got $code: $(cat err)"
    exit 1
  fi
}

expect_text() {
  grep -qF -- "$2" "$1" || { echo "expected '$2' in $1, but got: $(cat "$1")"; exit 1; }
}

printf '0x00000001 hello\n  default = "Hello"\n  fr = "Bonjour"\n' > source.txt
expect_exit 0 "$PROGRAM" compile source.txt -o table.rtb
expect_exit 0 "$PROGRAM" dump table.rtb
diff source.txt out

echo 'Paris = fr-FR-xhdpi' > devices.txt
expect_exit 0 "$PROGRAM" split table.rtb devices.txt -o pieces
expect_text out 'base.rtb fr.rtb'
expect_exit 0 "$PROGRAM" resolve -d fr-FR-xhdpi pieces/base.rtb pieces/fr.rtb
expect_text out 'hello = "Bonjour"'
expect_exit 1 "$PROGRAM" resolve -d fr-FR-xhdpi pieces/fr.rtb
expect_exit 3 "$PROGRAM" split table.rtb devices.txt -o pieces

# update passes over a pipe, or a link that leads nowhere or out of the folder, if no row names it.
cp -R pieces odd
mkfifo odd/ldpi.rtb
ln -s nowhere odd/mdpi.rtb
ln -s hdpi.rtb odd/hdpi.rtb
ln -s ../table.rtb odd/xhdpi.rtb
expect_exit 0 "$PROGRAM" update pieces odd

# It follows a link within the folder, to a piece that the list has lost.
mv odd/fr.rtb odd/french
ln -s french odd/fr.rtb
grep -v fr.rtb pieces/downloads.csv > odd/downloads.csv
expect_exit 1 "$PROGRAM" update pieces odd
expect_text err 'Paris needs fr.rtb'

# A split that would leave Paris without a value makes nothing, not even an empty folder.
printf '0x1 hello\n  en = "Hello"\n' > gap.txt
expect_exit 0 "$PROGRAM" compile gap.txt -o gap.rtb
before=$(ls -AR)
expect_exit 1 "$PROGRAM" split gap.rtb devices.txt -o gaps
[ ! -s out ]
[ "$(ls -AR)" = "$before" ]
diff - err <<END
ressplit: the whole table gives fr-FR-normal-xhdpi no value for 1 resource, starting with hello
ressplit: --allow-missing splits anyway
END
expect_exit 0 "$PROGRAM" split gap.rtb devices.txt -o gaps --allow-missing

expect_exit 2 "$PROGRAM" dump missing
expect_text err 'no such file or folder'

expect_exit 0 "$PROGRAM" --help
expect_text out usage
