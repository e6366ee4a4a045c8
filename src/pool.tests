import ./config { unqualified }
import ./samples { SampleVariant, table_of }

test "a pool has each string that its table uses, once, and no other" (
  variants: List<SampleVariant>,
) {
  resources = table_of(variants)
  var used = Set<Text>()
  for _, section in resources.sections {
    for _, value in section {
      if value is :label(text) | :icon(text) { used.add(text) }
    }
  }

  expect pack(resources).strings.sorted() == used.keys().sorted()
  expect pack(resources).unpack() == resources
}

test "a position outside the pool is refused" {
  var packed = Packed { strings: ["only"], names: Map(), sections: Map() }
  packed.sections.get_or_insert(unqualified, Map())[1] = each(Stored.label(1), Stored.icon(1))
  expect packed.unpack() is none
}
