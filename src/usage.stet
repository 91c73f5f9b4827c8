// Finds the changes that wait for each other because an entry comes into use or goes out of use.

import ./paths
import ./settings { Items }

// Each of the `later` changes waits for each of the `earlier` ones. They aren't listed in pairs,
// since thousands of settings can refer to an entry that has thousands in it.
pub data Barrier { earlier: List<Size>, later: List<Size> }

// Returns a barrier for each entry that goes out of use or comes into use, and has changes in it.
// Its numbers are positions among the changed paths.
pub fn find_barriers(changed: [Text], before: Items, after: Items) -> List<Barrier> {
  contents = positions_by(changed, path => paths.entries_around(path))
  going = users_before_contents(changed, contents, before, after)
  coming = users_before_contents(changed, contents, after, before)
  going + coming.map(barrier => Barrier { earlier: barrier.later, later: barrier.earlier })
}

// The barriers for the entries that are in use in `home`, and not `elsewhere`.
fn users_before_contents(
  changed: [Text],
  contents: Map<Text, List<Size>>,
  home: Items,
  elsewhere: Items,
) -> List<Barrier> {
  used_elsewhere = entries_in_use(elsewhere)
  var barriers = List<Barrier>()
  for entry, users in positions_by(changed, path => entries_used_by(path, home)) {
    if not used_elsewhere.has(entry) and contents.get(entry) is some(inside) {
      barriers.push(Barrier { earlier: users, later: inside })
    }
  }

  barriers
}

fn entries_in_use(items: Items) -> Set<Text> {
  var entries = Set<Text>()
  for path, _ in items {
    for entry in entries_used_by(path, items) { entries.add(entry) }
  }

  entries
}

// A setting only needs an entry because it's inside it, or because it refers to it.
fn entries_used_by(path: Str, items: Items) -> List<Str> {
  item = items.get(path) else return []
  item.needs
    .map(need => need.path[..])
    .filter(needed => needed.ends_with("]") and not path.starts_with(needed))
}

fn positions_by(changed: [Text], entries_for: fn(Str) -> List<Str>) -> Map<Text, List<Size>> {
  var positions = Map<Text, List<Size>>()
  for at, path in changed {
    for entry in entries_for(path) { positions.get_or_insert(entry, []).push(at) }
  }

  positions
}
