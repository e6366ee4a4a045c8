// Keeping the resources' real names out of what a phone downloads.
import ./resources { Id }

pub fn hidden_name(id: Id) -> Text { "r{id.hex(8)}" }

// The same numbers in the same order, each under its hidden name.
pub fn hide(names: Map<Id, Text>) -> Map<Id, Text> {
  var hidden = Map<Id, Text>()
  for id, _ in names { hidden[id] = hidden_name(id) }
  hidden
}

// Whether hiding could have replaced these names. Nothing else in a base says that it did.
pub fn look_hidden(names: Map<Id, Text>) -> Bool {
  not names.is_empty() and names.all((id, name) => name == hidden_name(id))
}
