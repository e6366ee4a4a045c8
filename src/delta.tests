import ./config { unqualified }
import ./samples { SampleVariant, table_of }
import ./table_file { encode }

test "a delta gives the new piece, in its own order" (
  shared_variants: List<SampleVariant>,
  removed: List<SampleVariant>,
  added: List<SampleVariant>,
) {
  before = table_of(removed + shared_variants)
  var after = table_of(shared_variants.sorted_by(variant => variant.id) + added)
  after.names.swap_remove(0)
  after.names[9] = "r9"
  rebuilt = Delta.between(before, after).applied_to(before) else panic("it doesn't fit")
  expect encode(none, rebuilt) == encode(none, after)
}

fn labels(ids: [Id]) -> Table {
  var piece = Table {}
  for id in ids { piece.put(id, unqualified, :label("label {id}")) }
  piece
}

test "only what's new is carried" {
  delta = Delta.between(labels([1, 2, 3]), labels([4, 1, 3]))
  expect delta == Delta { added: pack(labels([4])), old_lanes: [1, 0, 1], new_lanes: [0, 1, 1] }
}

test "two lanes are enough to part or merge two lists" {
  merged = labels([1, 2, 3, 4, 5])
  parted = labels([2, 5, 1, 3, 4])
  added = pack(Table {})
  expect Delta.between(merged, parted)
    == Delta { added, old_lanes: [2, 1, 2, 2, 1], new_lanes: [1, 1, 2, 2, 2] }
  expect Delta.between(parted, merged)
    == Delta { added, old_lanes: [2, 2, 1, 1, 1], new_lanes: [1, 2, 1, 1, 2] }
}

test "lanes that don't fit the piece are refused" {
  delta = Delta.between(labels([1, 2]), labels([1, 2]))
  expect delta.applied_to(labels([1])) is none and delta.applied_to(labels([1, 2, 3])) is none
  new_lanes: List<Size> = each([1, 1, 1], [1, 0], [1 << 50])
  expect Delta { ..delta, new_lanes }.applied_to(labels([1, 2])) is none
}
