// Works out the settings that a batch of edits asks for, and checks those as a whole.

part last_edits

import ./complaints { Complaint, Refusal }
import ./paths
import ./reading { Running, Setting }
import ./schema { Definition, Schema }
import ./settings { Item, Items, Lack, Settings, is_workable }

pub type Edit =
  // Gives a setting a value, or creates a list's entry if it isn't there.
  | set(Setting)
  // Unsets a setting, or removes an entry and all that's in it. It needn't be there.
  | remove([u8])

spec fn removes(removed: [u8], path: [u8]) -> Bool {
  removed == path or paths.is_inside(path, removed)
}

spec fn Edit.reaches(self, path: Text) -> Bool {
  match self {
    :set(setting) => setting.path == path.bytes
    :remove(removed) => removes(removed, path)
  }
}

pub spec fn are_about(edits: [Edit], path: Text) -> Bool {
  any change in edits { change.reaches(path) }
}

// This is what she asked for. The last edit that reaches a setting decides it, and a setting that
// no edit reaches is left as it was.
pub spec fn are_made(edits: [Edit], before: Items, after: Items) -> Bool {
  every path: Text { is_as_asked(path, edits, before, after) }
}

pub spec fn is_as_asked(path: Text, edits: [Edit], before: Items, after: Items) -> Bool {
  last = edits.find_last_where(change => change.reaches(path))
    else return after.get(path) == before.get(path)
  match edits[last] {
    :set(setting) => after.get(path) is some(item) and item.value.is_spelled(setting.value)
    :remove(_) => not after.has(path)
  }
}

// Edits that each fit the schema. For each path, only the last of each kind matters.
pub type Batch { sets: Map<Text, NumberedItem>, removals: Map<Text, Size> }

data NumberedItem { edit_number: Size, item: Item }

// It has the last of these edits to set each path and the last to remove each, and nothing else.
pub spec fn Batch.holds(self, edits: [Edit]) -> Bool {
  (every path, set in @sets {
    set.edit_number < edits.size
      and edits[set.edit_number] is :set(setting)
      and setting.path == path.bytes
      and set.item.value.is_spelled(setting.value)
  })
    and (every path, number in @removals {
      number < edits.size and edits[number] is :remove(removed) and removed == path.bytes
    })
    and every number, change in edits {
      match change {
        :set(setting) => any path, set in @sets {
          setting.path == path.bytes and number <= set.edit_number
        }
        :remove(removed) => any path, last in @removals { removed == path.bytes and number <= last }
      }
    }
}

pub fn Batch.read(schema: Schema, edits: [Edit]) -> Batch fails Refusal {
  claim if succeeds { result.holds(edits) }

  var batch = Batch { sets: Map(), removals: Map() }, found = List<Complaint>()
  for edit_number, change in edits {
    invariant if found.is_empty() { batch.holds(edits[..edit_number]) }

    match change {
      :set(setting) => {
        location = reading.locate(schema, setting.path)
        batch.sets[location.path] = NumberedItem { edit_number, item: location.item(setting.value) }
      }
      :remove(path) => batch.removals[reading.locate(schema, path).path] = edit_number
    } catch problem {
      found.push(Complaint.about(change.path(), problem))
    }
  }

  if not found.is_empty() { fail Refusal { complaints: found } }
  batch
}

fn Edit.path(self) -> [u8] {
  match self {
    :set(setting) => setting.path
    :remove(path) => path
  }
}

// Returns the number of the last edit that removes this path, or an entry around it.
fn Batch.last_removal(self, path: Str) -> Size? {
  claim if result is some(last) {
    any removed, number in @removals { removes(removed, path) and number == last }
  }

  claim every removed, number in @removals {
    if removes(removed, path) { result is some(last) and number <= last }
  }

  (paths.entries_around(path) + [path]).filter_map(removed => @removals.get(removed)).max()
}

// Returns the number of the last edit that sets or removes this path.
pub fn Batch.last_edit(self, path: Str) -> Size? {
  claim every edits: List<Edit> {
    if @holds(edits) {
      result == edits.find_last_where(change => change.reaches(path))
    }
  }

  [@sets.get(path)?.edit_number, @last_removal(path)].filter_map(number => number).max()
}

// Says whether a batch reaches a setting that it leaves as it is. It can't be trusted for one that
// the batch changes, since it has every removal, and only the `sets` that change nothing.
pub type Reach { sets: Set<Text> = Set(), removals: Set<Text> = Set() }

pub fn Reach.nowhere() -> Reach { Reach {} }

pub fn Reach.has(self, path: Str) -> Bool {
  claim result == (@sets.has(path) or any removed in @removals { removes(removed, path) })

  @sets.has(path) or (paths.entries_around(path) + [path]).any(removed => @removals.has(removed))
}

// A plan keeps this and not the batch, which can be as large as all the settings.
pub fn Batch.reach(self, before: Items, after: Items) -> Reach {
  claim every edits: List<Edit> {
    every path: Text {
      if @holds(edits) and before.get(path) == after.get(path) {
        result.has(path) == are_about(edits, path)
      }
    }
  }

  var sets = Set<Text>()
  for path, _ in @sets {
    invariant every other: Text {
      sets.has(other)
        == (@sets.has(other) and not _rest.has(other) and before.get(other) == after.get(other))
    }

    if before.get(path) == after.get(path) { sets.add(path) }
  }

  Reach { sets, removals: Set.of(@removals.keys()) }
}

// Returns the settings that making these edits in turn would give. They're only checked at the end,
// so she may put a port in a virtual network first, and create that afterward.
pub fn Batch.propose(self, running: Running) -> Settings fails Refusal {
  spec items = @apply_to(running.settings.items)
  spec missing = find_missing(running.schema, items)

  claim succeeds == (is_workable(items) and missing.is_empty())
  claim if fails refusal { are_the_faults(refusal.complaints, items, missing) }
  claim if succeeds {
    every edits: List<Edit> {
      if @holds(edits) { are_made(edits, running.settings.items, result.items) }
    }
  }

  check(running.schema, @apply_to(running.settings.items))
}

fn Batch.apply_to(self, before: Items) -> Items {
  claim every edits: List<Edit> {
    if @holds(edits) { are_made(edits, before, result) }
  }

  var items = before.filter((path, _) => @last_removal(path) is none)
  prove every other: Text { items.get(other) == @leaves(other, before.get(other), none) }
  for path, set in @sets {
    invariant every other: Text {
      items.get(other)
        == @leaves(other, before.get(other), if _rest.has(other) { none } else { @sets.get(other) })
    }

    is_removed_later = @last_removal(path) is some(removal) and removal > set.edit_number
    if not is_removed_later { items[path] = set.item }
  }

  prove every edits: List<Edit> {
    every path: Text {
      if @holds(edits) { is_as_asked(path, edits, before, items) }
    }
  } by {
    leaves_what_was_asked(self, path, edits, before, items)
  }

  items
}

// Each complaint is true, and each setting that's at fault has one.
spec fn are_the_faults(complaints: [Complaint], items: Items, missing: Set<Text>) -> Bool {
  not complaints.is_empty()
    and (every complaint in complaints {
      match complaint.problem {
        :missing => missing.has(complaint.path)
        :needs(need) => items.get(complaint.path) is some(item)
          and item.needs.has(need)
          and not need.is_met_in(items)
        else => false
      }
    })
    and (every path in missing { complaints.any(complaint => complaint.path == path) })
    and every path, item in items {
      item.needs.all(need => need.is_met_in(items) or missing.has(need.path))
        or complaints.any(complaint => complaint.path == path)
    }
}

fn check(schema: Schema, take items: Items) -> Settings fails Refusal {
  spec unset = find_missing(schema, old items)

  claim succeeds == (is_workable(old items) and unset.is_empty())
  claim if succeeds { identical(result.items, old items) }
  claim if fails refusal { are_the_faults(refusal.complaints, old items, unset) }

  missing = find_missing(schema, items)
  proposed = Settings.of(items) catch unworkable { fail refusal_for(missing, unworkable.lacks) }
  if not missing.is_empty() { fail refusal_for(missing, []) }
  proposed
}

fn refusal_for(missing: Set<Text>, lacks: [Lack]) -> Refusal {
  claim every complaint in result.complaints {
    match complaint.problem {
      :missing => missing.has(complaint.path)
      :needs(need) => lacks.any(lack => lack.path == complaint.path and lack.needs.has(need))
      else => false
    }
  }

  claim every path in missing { result.complaints.any(complaint => complaint.path == path) }
  claim every lack in lacks {
    lack.needs.all(need => missing.has(need.path))
      or result.complaints.any(complaint => complaint.path == lack.path)
  }

  var found = missing.map(path => Complaint { path, problem: :missing })
  for lack in lacks {
    // A setting that's only waiting for a required one isn't at fault.
    if lack.needs.first_where(need => not missing.has(need.path)) is some(need) {
      found.push(Complaint { path: lack.path, problem: :needs(need) })
    }
  }

  Refusal { complaints: found }
}

// Returns the paths of the required settings that aren't set.
pub fn find_missing(schema: Schema, items: Items) -> Set<Text> {
  required = schema.definitions.values().filter(definition => definition.is_required)
  var missing = Set.of(missing_in(none, [], required, items))
  for path, item in items {
    if item.value is not :entry { continue }
    entry = paths.split(path) else panic("a path that was read is well formed")
    missing.extend(missing_in(entry.name, entry.keys, required, items))
  }

  missing
}

// The same for one entry of a list, or with no list, for the settings that are outside them all.
fn missing_in(list: Str?, keys: [Text], required: [Definition], items: Items) -> List<Text> {
  var missing = List<Text>()
  for definition in required {
    if definition.parent != list { continue }
    path = definition.pattern.fill(keys)
    if not items.has(path) and definition.needs_at(keys).all(need => need.is_met_in(items)) {
      missing.push(path)
    }
  }

  missing
}
