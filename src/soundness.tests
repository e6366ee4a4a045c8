import ./config { unqualified }
import ./samples { SampleVariant, table_of }

test is_name {
  "a"                => true
  "Label/card_2.png" => true
  ""                 => false
  "2a"               => false
  "_a"               => false
  "a b"              => false
  "a\n"              => false
  "é"                => false
}

test "a table is sound until it loses a name that it uses" (variants: List<SampleVariant>) {
  var whole = table_of(variants)
  expect check_sound(whole) succeeds

  lost = Id(each(0..4))
  whole.names.swap_remove(lost)
  is_used = whole.sections.any((_, section) => {
    section.has(lost) or section.values().has(:reference(lost))
  })

  if is_used {
    expect check_sound(whole) fails flaw and flaw == :unnamed(lost)
  } else {
    expect check_sound(whole) succeeds
  }
}

test "a name that's repeated or invalid is a flaw" {
  var whole = table_of([])
  whole.names[3] = "r0"
  expect check_sound(whole) fails :repeated_name("r0")
  whole.names[3] = "r 3"
  expect check_sound(whole) fails :invalid_name(3)
}

test "a cycle, or a resource with no variant, isn't a flaw" {
  var whole = table_of([])
  whole.put(0, unqualified, :reference(0))
  whole.put(1, unqualified, :reference(2))
  expect check_sound(whole) succeeds
}
