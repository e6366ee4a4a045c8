// Resources may come and go between releases, but an app's code has their numbers compiled in.
import ./resources { Id, id_text }
import ./soundness { are_sound_names }

// An old and a new resource have the same number just when they have the same name.
pub spec fn numbers_agree(before: Map<Id, Text>, after: Map<Id, Text>) -> Bool {
  every id, name in before { agrees_with(after, id, name) }
}

pub spec fn agrees_with(after: Map<Id, Text>, id: Id, name: Text) -> Bool {
  every new_id, new_name in after { (id == new_id) == (name == new_name) }
}

// A line for each old resource whose name has another number, or whose number has another name.
pub fn renumbered(before: Map<Id, Text>, after: Map<Id, Text>) -> List<Text> {
  claim if are_sound_names(after) { result.is_empty() == numbers_agree(before, after) }

  new_ids = ids_by_name(after)
  ids = before.keys().sorted()
  var lines = List<Text>()
  for at, id in ids {
    invariant if are_sound_names(after) {
      lines.is_empty() == every done in ids[..at] { agrees_with(after, done, before[done]) }
    }

    if objection(id, before[id], after, new_ids) is some(line) { lines.push(line) }
  }

  lines
}

fn objection(id: Id, name: Text, after: Map<Id, Text>, new_ids: Map<Text, Id>) -> Text? {
  claim if are_ids_of(new_ids, after) { (result is none) == agrees_with(after, id, name) }

  if new_ids.get(name) is some(new_id) and new_id != id {
    return "{name} was {id_text(id)} and is now {id_text(new_id)}"
  }

  if after.get(id) is some(new_name) and new_name != name {
    return "{id_text(id)} was {name} and is now {new_name}"
  }

  none
}

spec fn are_ids_of(ids: Map<Text, Id>, names: Map<Id, Text>) -> Bool {
  (every name, id in ids { names.get(id) == name })
    and every id, name in names { ids.get(name) == id }
}

fn ids_by_name(names: Map<Id, Text>) -> Map<Text, Id> {
  claim if are_sound_names(names) { are_ids_of(result, names) }

  var ids = Map<Text, Id>()
  for id, name in names {
    invariant every seen, owner in ids { names.get(owner) == seen }
    invariant every done, seen in names { _rest.has(done) or ids.has(seen) }

    ids[name] = id
  }

  ids
}
