// Finds an order in which to make a set of changes, one at a time, so that no setting is ever
// without something that it needs.

import graph
import ./settings { Items, Settings }

// Returns the paths at which the settings differ, each once.
pub fn changed_paths(before: Items, after: Items) -> List<Text> {
  var changed = Set<Text>()
  for path, item in before {
    if after.get(path) != item { changed.add(path) }
  }

  for path, _ in after {
    if not before.has(path) { changed.add(path) }
  }

  changed.keys()
}

// For each of the changed paths, returns the positions of the changes that have to be made first.
pub fn prerequisites(changed: [Text], before: Settings, after: Settings) -> List<List<Size>> {
  positions = positions_of(changed)
  var waits_for = List.filled(changed.size, List<Size>())
  for at, path in changed {
    // The old value has to go before anything that it needs does.
    for needed in unmet_needs(path, before.items, after.items) {
      waits_for[positions[needed]].push(at)
    }

    // The new value can only come after everything that it needs.
    for needed in unmet_needs(path, after.items, before.items) {
      waits_for[at].push(positions[needed])
    }
  }

  waits_for
}

// Returns the paths of what a setting needs where it's at home, and would lack elsewhere.
fn unmet_needs(path: Str, home: Items, elsewhere: Items) -> List<Text> {
  item = home.get(path) else return []
  item.needs.filter(need => not need.is_met_in(elsewhere)).map(need => copy need.path)
}

fn positions_of(paths: [Text]) -> Map<Text, Size> {
  var positions = Map<Text, Size>()
  for at, path in paths { positions[path] = at }
  positions
}

// Moves each change's prerequisites ahead of it, and otherwise keeps the order that they're in.
//
// The prerequisites never form a circle. A schema has none, so one would have to pass through a
// setting that's changed from one reference to another, which waits for the new entry and holds up
// the old one's removal. It would then have to lead on from that removal to a setting whose value
// is changed. But the two entries are in the same list, so the conditions that the old one relies
// on are those that the new one does, and they hold both before and after.
pub fn put_in_order(edit changed: List<Text>, before: Settings, after: Settings) {
  waits_for = prerequisites(changed, before, after)
  order = graph.Graph
      .of(waits_for, (edges, earlier) => {
        for at in earlier { edges.add(at) }
      })
      .reverse_toposort() catch _ {
    panic("a schema with no cycles always has an order")
  }

  var ranks = Map<Text, Size>()
  for rank, at in order { ranks[changed[at]] = rank }
  changed.sort_by_int(path => ranks[path])
}
