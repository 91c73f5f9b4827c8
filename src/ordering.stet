// Finds an order in which to make a set of changes, one at a time, so that no setting is ever
// without something that it needs, or uses an entry that's half made.

import graph { Graph }
import ./barriers { Barrier, separate }
import ./settings { Items, Settings }
import ./usage { should_precede }

pub spec fn has_no_repeats(paths: [Text]) -> Bool {
  every i in 0..paths.size {
    every j in 0..i { paths[i] != paths[j] }
  }
}

// These are the paths at which the settings differ, each once.
pub spec fn are_the_changes(paths: [Text], before: Items, after: Items) -> Bool {
  has_no_repeats(paths)
    and every path: Text { paths.has(path) == (before.get(path) != after.get(path)) }
}

// The setting at `path` in `home` needs something of the one at `needed` that `elsewhere` lacks.
pub spec fn would_lack(path: Text, needed: Text, home: Items, elsewhere: Items) -> Bool {
  home.get(path) is some(item)
    and any need in item.needs { need.path == needed and not need.is_met_in(elsewhere) }
}

// An old value has to go before anything that it needs does, and a new value can only come after
// everything that it needs.
pub spec fn must_precede(first: Text, second: Text, before: Items, after: Items) -> Bool {
  would_lack(first, second, before, after) or would_lack(second, first, after, before)
}

pub fn changed_paths(before: Items, after: Items) -> List<Text> {
  claim are_the_changes(result, before, after)

  var changed = Set<Text>()
  for path, item in before {
    invariant every other: Text {
      changed.has(other)
        == (before.has(other) and not _rest.has(other) and before.get(other) != after.get(other))
    }

    if after.get(path) != item { changed.add(path) }
  }

  for path, _ in after {
    invariant every other: Text {
      changed.has(other)
        == (before.get(other) != after.get(other) and (before.has(other) or not _rest.has(other)))
    }

    if not before.has(path) { changed.add(path) }
  }

  changed.keys()
}

// For each of the changed paths, returns the positions of the changes that have to be made first.
fn prerequisites(changed: [Text], before: Settings, after: Settings) -> List<List<Size>> {
  proved require has_no_repeats(changed)
  claim result.size == changed.size
  claim every i in 0..changed.size {
    every j in 0..changed.size {
      result[j].has(i) == must_precede(changed[i], changed[j], before.items, after.items)
    }
  }

  positions = positions_of(changed)
  var waits_for = List.filled(changed.size, List<Size>())
  for at, path in changed {
    invariant waits_for.size == changed.size
    invariant every i in 0..changed.size {
      every j in 0..changed.size {
        waits_for[j].has(i)
          == ((i < at and would_lack(changed[i], changed[j], before.items, after.items))
            or (j < at and would_lack(changed[j], changed[i], after.items, before.items)))
      }
    }

    spec earlier = waits_for
    held_up = unmet_needs(path, before.items, after.items)
    for done, needed in held_up {
      invariant waits_for.size == changed.size
      invariant every i in 0..changed.size {
        every j in 0..changed.size {
          waits_for[j].has(i)
            == (earlier[j].has(i) or (i == at and held_up[..done].has(changed[j])))
        }
      }

      waits_for[positions[needed]].push(at)
    }

    spec halfway = waits_for
    awaited = unmet_needs(path, after.items, before.items)
    for done, needed in awaited {
      invariant waits_for.size == changed.size
      invariant every i in 0..changed.size {
        every j in 0..changed.size {
          waits_for[j].has(i)
            == (halfway[j].has(i) or (j == at and awaited[..done].has(changed[i])))
        }
      }

      waits_for[at].push(positions[needed])
    }
  }

  waits_for
}

fn unmet_needs(path: Text, home: Items, elsewhere: Items) -> List<Text> {
  claim every needed: Text {
    result.has(needed) == would_lack(path, needed, home, elsewhere)
  }

  item = home.get(path) else return []
  item.needs.filter(need => not need.is_met_in(elsewhere)).map(need => copy need.path)
}

fn positions_of(paths: [Text]) -> Map<Text, Size> {
  proved require has_no_repeats(paths)
  claim every at in 0..paths.size { result.get(paths[at]) == at }
  claim every path, at in result { at < paths.size and paths[at] == path }

  var positions = Map<Text, Size>()
  for at, path in paths { positions[path] = at }
  positions
}

// `circles` is what `find_circles` gave, or is empty if there were no barriers.
pub spec fn share_a_circle(circles: [u32], i: Size, j: Size) -> Bool {
  circles.get(i) is some(circle) and circles.get(j) == circle
}

// All that some changes wait for, by their positions.
pub data Waits {
  prerequisites: List<List<Size>>,
  barriers: List<Barrier>,
  circles: ProofOnly<List<u32>>,
}

// The barriers are those for the entries that come into use or go out of use, without the waits
// that lie on a circle, whether of their own or with the prerequisites.
pub fn waits_among(changed: [Text], before: Settings, after: Settings) -> Waits {
  proved require has_no_repeats(changed)
  claim every i in 0..changed.size {
    every j in 0..changed.size {
      if should_precede(changed[i], changed[j], before.items, after.items) {
        separate(result.barriers, i, j) or share_a_circle(result.circles, i, j)
      } else {
        not separate(result.barriers, i, j)
      }
    }
  }

  waits_for = prerequisites(changed, before, after)
  barriers = usage.find_barriers(changed, before.items, after.items)
  if barriers.is_empty() {
    return Waits { prerequisites: waits_for, barriers, circles: proof_only([]) }
  }

  circles = find_circles(with_barriers(waits_for, barriers))

  var kept = List<Barrier>()
  for number, barrier in barriers {
    invariant every i in 0..changed.size {
      every j in 0..changed.size {
        if separate(barriers[..number], i, j) {
          separate(kept, i, j) or share_a_circle(circles, i, j)
        } else {
          not separate(kept, i, j)
        }
      }
    }

    kept.append(without_circle(barrier, circles[changed.size + number], circles))
  }

  Waits { prerequisites: waits_for, barriers: kept, circles: proof_only(circles) }
}

// A wait lies on a circle if both of its ends are on the one that its barrier is on.
fn without_circle(barrier: Barrier, circle: u32, circles: [u32]) -> List<Barrier> {
  claim every i: Size {
    every j: Size {
      separate(result, i, j)
        == (barrier.earlier.has(i)
          and barrier.later.has(j)
          and not (circles.get(i) == circle and circles.get(j) == circle))
    }
  }

  [
    Barrier { earlier: barrier.earlier, later: barrier.later.filter(at => circles[at] != circle) },
    Barrier {
      earlier: barrier.earlier.filter(at => circles[at] != circle),
      later: barrier.later.filter(at => circles[at] == circle),
    },
  ]
}

// Returns a number for each change, which two of them share if they're on a circle together.
fn find_circles(waits_for: [List<Size>]) -> List<u32> {
  waits = Graph.of(waits_for, (edges, awaited) => {
    for at in awaited { edges.add(at) }
  })

  waits.strongly_connected_components().labels
}

// Adds each barrier after the changes, as if it were one more that waits and is waited for.
fn with_barriers(take waits_for: List<List<Size>>, barriers: [Barrier]) -> List<List<Size>> {
  for barrier in barriers {
    for at in barrier.later { waits_for[at].push(waits_for.size) }
    waits_for.push(barrier.earlier)
  }

  waits_for
}

// Moves what each change waits for ahead of it, and otherwise keeps the order that they're in.
//
// The prerequisites never form a circle. A schema has none, so one would have to pass through a
// setting that's changed from one reference to another, which waits for the new entry and holds up
// the old one's removal. It would then have to lead on from that removal to a setting whose value
// is changed. But the two entries are in the same list, so the conditions that the old one relies
// on are those that the new one does, and they hold both before and after. Nor do the barriers add
// a circle, since each of their waits that was on one has been given up.
pub fn put_in_order(edit changed: List<Text>, before: Settings, after: Settings) {
  proved require has_no_repeats(changed)
  claim is_permutation(changed, old changed)

  waits = waits_among(changed, before, after)

  // The barriers count as the latest of all, so passing one has no effect on the order.
  var ranks = Map<Text, Size>()
  for rank, at in find_order(with_barriers(take waits.prerequisites, waits.barriers)) {
    if at < changed.size { ranks[changed[at]] = rank }
  }

  changed.sort_by_int(path => ranks[path])
}

// Works back from the end, always taking the latest change that none of the rest waits for. So even
// the changes that are moved ahead keep their order, wherever they can.
fn find_order(waits_for: [List<Size>]) -> List<Size> {
  var waiter_counts = List.filled(waits_for.size, 0)
  for awaited in waits_for {
    for at in awaited { waiter_counts[at] += 1 }
  }

  var unawaited = Heap<Size>()
  for at, count in waiter_counts {
    if count == 0 { unawaited.push(at, is_later) }
  }

  var order = List<Size>()
  while unawaited.pop(is_later) is some(last) {
    order.push(last)
    for at in waits_for[last] {
      waiter_counts[at] -= 1
      if waiter_counts[at] == 0 { unawaited.push(at, is_later) }
    }
  }

  if order.size < waits_for.size { panic("a schema with no cycles always has an order") }
  order.reversed()
}

fn is_later(a: Size, b: Size) -> Bool { a > b }
