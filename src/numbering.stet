// Resources may come and go between releases, but an app's code has their numbers compiled in.
import ./listing { id_text }
import ./resources { Id }
import ./soundness { are_sound_names }

// An old and a new resource have the same number just when they have the same name.
pub spec fn numbers_agree(before: Map<Id, Text>, after: Map<Id, Text>) -> Bool {
  every old_id, old_name in before {
    every new_id, new_name in after { (old_id == new_id) == (old_name == new_name) }
  }
}

// A line for each old resource whose name has another number, or whose number has another name.
pub fn renumbered(before: Map<Id, Text>, after: Map<Id, Text>) -> List<Text> {
  claim if are_sound_names(after) { result.is_empty() == numbers_agree(before, after) }

  var new_ids = Map<Text, Id>()
  for id, name in after { new_ids[name] = id }

  before.keys().sorted().filter_map(id => {
    name = before[id]
    if new_ids.get(name) is some(new_id) and new_id != id {
      some("{name} was {id_text(id)} and is now {id_text(new_id)}")
    } else if after.get(id) is some(new_name) and new_name != name {
      some("{id_text(id)} was {name} and is now {new_name}")
    } else {
      none
    }
  })
}
