// Finds the changes that wait for each other because an entry comes into use or goes out of use.

import ./barriers { Barrier }
import ./paths
import ./settings { Items }

// Returns a barrier for each entry that goes out of use or comes into use, and has changes in it.
pub fn find_barriers(changed: [Text], before: Items, after: Items) -> List<Barrier> {
  going = users_before_contents(changed, before, after)
  coming = users_before_contents(changed, after, before)
  going + coming.map(barrier => Barrier { earlier: barrier.later, later: barrier.earlier })
}

// The barriers for the entries that are in use in `home`, and not `elsewhere`.
fn users_before_contents(changed: [Text], home: Items, elsewhere: Items) -> List<Barrier> {
  var by_entry = users_by_entry(changed, home)
  if by_entry.is_empty() { return [] }

  for path, item in elsewhere {
    for need in item.needs {
      if is_reference(path, need.path) { by_entry.swap_remove(need.path) }
    }
  }

  for at, path in changed {
    for entry in paths.entries_around(path) {
      if edit by_entry.get(entry) is some(barrier) { barrier.later.push(at) }
    }
  }

  by_entry.values().filter(barrier => not barrier.later.is_empty())
}

fn users_by_entry(changed: [Text], items: Items) -> Map<Text, Barrier> {
  var by_entry = Map<Text, Barrier>()
  for at, path in changed {
    item = items.get(path) else continue
    for need in item.needs {
      if is_reference(path, need.path) {
        by_entry.get_or_insert(need.path, Barrier { earlier: [], later: [] }).earlier.push(at)
      }
    }
  }

  by_entry
}

// A setting only needs an entry because it's inside it, or because it refers to it.
fn is_reference(path: Str, needed: Str) -> Bool {
  needed.ends_with("]") and not path.starts_with(needed)
}
