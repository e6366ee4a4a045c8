import ./source

test "the list has a heading, and then each resource in order of number" {
  expect csv_text(Map()) == "number,name\n"
  expect csv_text(source.parse("0xffffffff a\n0xA label/b.c\n0x0 c").names)
    == "number,name\n0x00000000,c\n0x0000000a,label/b.c\n0xffffffff,a\n"
}
