// How one piece differs from another, down to the order of its names and variants.
//
// Comparing bytes wouldn't do, since one new string moves every later one in the pool. Nor would a
// list of changed variants, since one label can put thousands of others in a new order: a piece's
// order depends on where each config first appears in the source.
//
// So the entries that both pieces have are dealt into lanes, each of which keeps its order. Usually
// one lane holds them all, and a few more are enough for a shuffle of that kind.
import ./config { Config }
import ./pool { Packed, pack }
import ./resources { Id, Table, Value }

pub data Delta {
  added: Packed,          // The entries that only the new piece has, in its order.
  old_lanes: List<Size>,  // The lane that each of the old piece's entries goes into.
  new_lanes: List<Size>,  // The lane that each of the new piece's entries comes from.
}

// In `old_lanes` this marks an entry that's removed, and in `new_lanes` one that's added.
const unshared = 0

type Entry = name(Id, Text) | variant(Config, Id, Value)

// In the order that they're saved in.
fn entries_of(piece: Table) -> List<Entry> {
  var entries = List<Entry>()
  for id, name in piece.names { entries.push(:name(id, name)) }
  for config, section in piece.sections {
    for id, value in section { entries.push(:variant(config, id, value)) }
  }

  entries
}

pub fn Delta.between(before: Table, after: Table) -> Delta {
  var positions = Map<Entry, Size>()
  for at, entry in take entries_of(before) { positions[entry] = at }

  var added = Table {}, new_lanes = List<Size>()
  var old_lanes = List.filled(positions.size, Size(unshared))
  var lane_ends = List<Size>()  // The old position of each lane's last entry, from high to low.
  for entry in entries_of(after) {
    if positions.get(entry) is some(at) {
      // Taking the first lane that fits uses the fewest.
      index = lane_ends.partition_point(end => end > at)
      if index == lane_ends.size { lane_ends.push(at) } else { lane_ends[index] = at }
      old_lanes[at] = index + 1
      new_lanes.push(index + 1)
    } else {
      add_entry(edit added, entry)
      new_lanes.push(unshared)
    }
  }

  Delta { added: pack(added), old_lanes, new_lanes }
}

// Returns none if the lanes don't fit this piece.
pub fn Delta.applied_to(self, before: Table) -> Table? {
  entries = entries_of(before)
  if entries.size != @old_lanes.size { return none }

  var lanes = Map<Size, Deque<Entry>>()
  for at, entry in take entries {
    if @old_lanes[at] != unshared {
      lanes.get_or_insert(@old_lanes[at], Deque()).push_back(entry)
    }
  }

  for entry in take entries_of(try @added.unpack()) {
    lanes.get_or_insert(unshared, Deque()).push_back(entry)
  }

  var after = Table {}
  for number in @new_lanes {
    edit lane = lanes.get(number) else return none
    add_entry(edit after, try lane.pop_front())
  }

  after
}

fn add_entry(edit piece: Table, entry: Entry) {
  match entry {
    :name(id, name) => piece.names[id] = name
    :variant(config, id, value) => piece.put(id, config, value)
  }
}
