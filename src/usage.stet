// Finds the changes that wait for each other because an entry comes into use or goes out of use.

import ./barriers { Barrier, separate }
import ./paths { is_inside }
import ./settings { Items }

// A setting only needs an entry because it's inside it, or because it refers to it from outside.
pub spec fn refers_to(user: Text, entry: Text, items: Items) -> Bool {
  items.get(user) is some(item)
    and is_entry_outside(user, entry)
    and any need in item.needs { need.path == entry }
}

pub spec fn is_in_use(entry: Text, items: Items) -> Bool {
  any user, _ in items { refers_to(user, entry, items) }
}

// In `home`, the user refers to an entry around `inner`, which isn't in use `elsewhere`.
pub spec fn relies_on(user: Text, inner: Text, home: Items, elsewhere: Items) -> Bool {
  any entry: Text {
    refers_to(user, entry, home) and is_inside(inner, entry) and not is_in_use(entry, elsewhere)
  }
}

// An entry that goes out of use is only touched once its users have left, and one that comes into
// use is finished before they arrive.
pub spec fn should_precede(first: Text, second: Text, before: Items, after: Items) -> Bool {
  relies_on(first, second, before, after) or relies_on(second, first, after, before)
}

// Returns a barrier for each entry that goes out of use or comes into use, and has changes in it.
pub fn find_barriers(changed: [Text], before: Items, after: Items) -> List<Barrier> {
  claim every i in 0..changed.size {
    every j in 0..changed.size {
      separate(result, i, j) == should_precede(changed[i], changed[j], before, after)
    }
  }

  going = users_before_contents(changed, before, after)
  coming = users_before_contents(changed, after, before)
  going + coming.map(barrier => Barrier { earlier: barrier.later, later: barrier.earlier })
}

// The barriers for the entries that are in use in `home`, and not `elsewhere`.
fn users_before_contents(changed: [Text], home: Items, elsewhere: Items) -> List<Barrier> {
  claim every i in 0..changed.size {
    every j in 0..changed.size {
      separate(result, i, j) == relies_on(changed[i], changed[j], home, elsewhere)
    }
  }

  users = users_by_entry(changed, home)
  if users.is_empty() { return [] }

  used_elsewhere = entries_in_use(elsewhere)
  contents = contents_by_entry(changed)
  var barriers = List<Barrier>()
  for entry, earlier in users {
    invariant every i in 0..changed.size {
      every j in 0..changed.size {
        separate(barriers, i, j) == any done: Text {
          not _rest.has(done)
            and refers_to(changed[i], done, home)
            and is_inside(changed[j], done)
            and not is_in_use(done, elsewhere)
        }
      }
    }

    if not used_elsewhere.has(entry) and contents.get(entry) is some(later) {
      barriers.push(Barrier { earlier, later })
    }
  }

  barriers
}

// One of the `users` refers to the entry, and one of the `inner` paths is inside it.
spec fn links(entry: Text, users: [Text], inner: [Text], items: Items) -> Bool {
  (any user in users { refers_to(user, entry, items) })
    and any path in inner { is_inside(path, entry) }
}

// Returns any entry that one of the `users` refers to and one of the `inner` paths is inside.
pub fn entry_linking(users: [Text], inner: [Text], items: Items) -> Text? {
  claim if result is none {
    every entry: Text { not links(entry, users, inner, items) }
  }

  contents = contents_by_entry(inner)
  users_by_entry(users, items).keys().first_where(entry => contents.has(entry))
}

fn entries_in_use(items: Items) -> Set<Text> {
  claim every entry: Text { result.has(entry) == is_in_use(entry, items) }

  var entries = Set<Text>()
  for user, item in items {
    invariant every entry: Text {
      entries.has(entry)
        == any done, _ in items { not _rest.has(done) and refers_to(done, entry, items) }
    }

    spec earlier = entries
    for done, need in item.needs {
      invariant every entry: Text {
        entries.has(entry)
          == (earlier.has(entry)
            or (is_entry_outside(user, entry)
              and item.needs[..done].any(seen => seen.path == entry)))
      }

      if is_entry_outside(user, need.path) { entries.add(need.path) }
    }
  }

  entries
}

// Positions among the changed paths, by an entry's path.
type ByEntry = Map<Text, List<Size>>

spec fn lists(by_entry: ByEntry, entry: Text, at: Size) -> Bool {
  by_entry.get(entry) is some(positions) and positions.has(at)
}

fn users_by_entry(changed: [Text], items: Items) -> ByEntry {
  claim every entry: Text {
    every i in 0..changed.size {
      lists(result, entry, i) == refers_to(changed[i], entry, items)
    }
  }

  var users = ByEntry()
  for at, user in changed {
    invariant every entry: Text {
      every i in 0..changed.size {
        lists(users, entry, i) == (i < at and refers_to(changed[i], entry, items))
      }
    }

    item = items.get(user) else continue
    spec earlier = users
    for done, need in item.needs {
      invariant every entry: Text {
        every i in 0..changed.size {
          lists(users, entry, i)
            == (lists(earlier, entry, i)
              or (i == at
                and is_entry_outside(user, entry)
                and item.needs[..done].any(seen => seen.path == entry)))
        }
      }

      if is_entry_outside(user, need.path) { users.get_or_insert(need.path, []).push(at) }
    }
  }

  users
}

fn contents_by_entry(changed: [Text]) -> ByEntry {
  claim every entry: Text {
    every i in 0..changed.size { lists(result, entry, i) == is_inside(changed[i], entry) }
  }

  var contents = ByEntry()
  for at, path in changed {
    invariant every entry: Text {
      every i in 0..changed.size {
        lists(contents, entry, i) == (i < at and is_inside(changed[i], entry))
      }
    }

    spec earlier = contents
    around = paths.entries_around(path)
    for done, outer in around {
      invariant every entry: Text {
        every i in 0..changed.size {
          lists(contents, entry, i)
            == (lists(earlier, entry, i) or (i == at and around[..done].has(entry)))
        }
      }

      contents.get_or_insert(outer, []).push(at)
    }
  }

  contents
}

// Returns whether `other` is an entry, and `path` is neither that nor inside it.
fn is_entry_outside(path: Str, other: Str) -> Bool {
  claim result == (other.ends_with("]") and path != other and not is_inside(path, other))

  other.ends_with("]") and not path.starts_with(other)
}
