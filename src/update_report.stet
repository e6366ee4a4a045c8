// What `update` tells its user.
import printf
import unicode
import ./config { Device }
import ./release { Release }
import ./resolve { Outcome, resolve }
import ./resources { Id }
import ./update { Update }

pub fn summary(before: Release, after: Release, update: Update) -> Text {
  counts = changed_counts(before, after)
  var lines: List<List<Text>> = [["DEVICE", "CHANGED", "KB", "DOWNLOADS"]]
  for name, rows in update.rows {
    changed: Text = if counts.get(name) is some(count) { count.with_commas() } else { "new" }
    fetched = rows.values().filter(row => row.is_fetch())
    kilobytes = fetched.sum(row => Int(row.bytes)).ceil_div(1000)
    files: Text = if fetched.is_empty() {
      "nothing"
    } else {
      fetched.map(row => row.file).join(" ")
    }

    lines.push([name, changed, kilobytes.with_commas(), files])
  }

  unicode.format_table(lines, [:left, :right, :right])
}

// How many resources change on each device that's in both releases, by its name.
fn changed_counts(before: Release, after: Release) -> Map<Text, Int> {
  // Many devices have the same files, which are installed once for them all.
  var groups = Map<(List<Text>, List<Text>), List<Text>>()
  for name, holder in after.holders {
    held = before.holders.get(name) else continue
    groups.get_or_insert((held.files.keys(), holder.files.keys()), []).push(name)
  }

  renamed = renamed_ids(before.shown_names(), after.shown_names())
  var counts = Map<Text, Int>()
  for (old_files, new_files), names in groups {
    old_table = before.installed(old_files)
    new_table = after.installed(new_files)
    var by_kind = Map<(Device, Device), Int>()
    for name in names {
      kind = (before.holders[name].device, after.holders[name].device)
      counts[name] = by_kind.get_or_insert_by(kind, () => {
        count_changes(resolve(old_table, kind.0), resolve(new_table, kind.1), renamed)
      })
    }
  }

  counts
}

// There are only any if one release hides its names and the other doesn't.
fn renamed_ids(before: Map<Id, Text>, after: Map<Id, Text>) -> Set<Id> {
  Set.of(before.keys().filter(id => after.get(id) is some(name) and name != before[id]))
}

// A line that `resolve` prints has the resource's name and its outcome, which names the resource
// that's missing if there is one.
fn count_changes(before: Map<Id, Outcome>, after: Map<Id, Outcome>, renamed: Set<Id>) -> Int {
  removed = before.count((id, _) => not after.has(id))
  removed + after.count((id, outcome) => {
    before.get(id) != outcome
      or renamed.has(id)
      or (outcome is :missing(lacking) and renamed.has(lacking))
  })
}

pub fn warnings(before: Release, after: Release) -> List<Text> {
  var lines = before.holders.keys()
    .filter(name => not after.holders.has(name))
    .map(name => "{printf.replace_control_chars(name)} is no longer listed")
  if before.hides_names() and not after.hides_names() and not after.shown_names().is_empty() {
    lines.push("the old release hides its names, but the new one doesn't")
  }

  lines
}
