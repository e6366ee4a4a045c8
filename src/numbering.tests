import ./source

fn lines_between(before: Str, after: Str) -> List<Text> {
  renumbered(source.parse(before).names, source.parse(after).names)
}

test "resources may be added, removed and put in another order" {
  expect lines_between("0x1 a\n0x2 b\n0x3 c", each("", "0x3 c\n0x4 d\n0x1 a")).is_empty()
  expect lines_between("", "0x1 a").is_empty()
}

test "each old resource gets one line, in order of number and in the first form that applies" {
  expect lines_between("0x2 label/title\n0x1 label/pay", "0x5 label/pay\n0x2 label/send") == [
    "label/pay was 0x00000001 and is now 0x00000005",
    "0x00000002 was label/title and is now label/send",
  ]

  expect lines_between("0xffffffff a\n0x2 b\n0x3 c", "0xffffffff b\n0x2 a\n0x3 c")
    == ["b was 0x00000002 and is now 0xffffffff", "a was 0xffffffff and is now 0x00000002"]
}

test "a name that takes a removed resource's number is reported for both" {
  expect lines_between("0x1 a\n0x2 b", "0x1 b")
    == ["0x00000001 was a and is now b", "b was 0x00000002 and is now 0x00000001"]
}
