import ./source

test "a hidden name is r and eight lowercase digits" {
  expect hidden_name(0) == "r00000000"
  expect hidden_name(0x7f01000a) == "r7f01000a"
  expect hidden_name(0xffffffff) == "rffffffff"
}

test "hiding keeps the order, and renames even what looks hidden already" {
  names = source.parse("0x2 r00000001\n0x1 r00000002\n0x3 r00000003").names
  expect hide(names).keys() == [2, 1, 3]
  expect hide(names).values() == ["r00000002", "r00000001", "r00000003"]
}

test "names only look hidden if there are some, and each is its own number's" {
  expect look_hidden(source.parse("0x1 r00000001\n0xa r0000000a").names)
  text = each("", "0x1 r1", "0x1 r00000002", "0xa r0000000A", "0x1 r00000001\n0x2 b")
  expect not look_hidden(source.parse(text).names)
}
