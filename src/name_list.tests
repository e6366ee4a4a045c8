import ./source

test "the list has a heading, and then each resource in order of number" {
  expect csv_text(Map()) == "number,name\n"
  expect csv_text(source.parse("0xffffffff a\n0xA label/b.c\n0x0 c").names)
    == "number,name\n0x00000000,c\n0x0000000a,label/b.c\n0xffffffff,a\n"
}

test "a list reads back" (ids: List<Id>) {
  names = Map.of(ids, id => (id, "label/n{id}"))
  expect parse(csv_text(names), names.keys()) == names
}

test "a list needs its heading" {
  expect parse(each("", "name,number\n", "0x00000001,a\n"), []) fails e
    and e == LineError { number: 1, message: "expected number,name" }
}

test "a list has to name just the base's numbers, in order" {
  no_second = "expected 0x00000002 and its name"
  (rest, number, message) = each(
    ("", 3, no_second),
    ("0x00000003,b", 3, no_second),
    ("0x00000001,b", 3, no_second),
    ("0x00000002", 3, no_second),
    ("0x00000002,", 3, no_second),
    ("0x00000002,b,c", 3, no_second),
    ("0x00000002,\u{1b}[2J", 3, no_second),
    ("0x00000002,\"b", 3, "a quote isn't closed"),
    ("0x00000002,a", 3, "there's already a resource named a"),
    ("0x00000002,b\n0x00000003,c", 4, "the base has no more resources"),
  )

  expect parse("number,name\n0x00000001,a\n{rest}", [2, 1]) fails e
    and e == LineError { number, message }
}

test "a checksum only vouches for its own names and split" {
  names = source.parse("0x1 a\n0x2 b").names
  saved = checksum_text(names, 7).into_bytes()
  expect check_origin(names, 7, saved) succeeds
  expect check_origin(names, 8, saved) fails :wrong_checksum
  expect check_origin(source.parse("0x1 b\n0x2 a").names, 7, saved) fails :wrong_checksum
  expect check_origin(names, 7, none) fails :no_checksum
}
