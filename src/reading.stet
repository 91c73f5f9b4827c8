// Reads what a daemon passes in, against its schema.

import ./complaints { Complaint, Problem, Refusal }
import ./paths
import ./schema { Definition, Schema }
import ./settings { Item, Items, Need, Settings }
import ./values { Value }

// A setting and its value as they're typed or saved, or a list's entry with an empty value. These
// are bytes, so that even broken UTF-8 gets a complaint, and doesn't stop the daemon.
pub data Setting { path: [u8], value: [u8] = "" }

// A path that fits the schema.
pub data Location {
  path: Text,
  definition: read Definition,
  key_words: List<Text>,
  keys: List<Value>,
}

pub fn locate(schema: Schema, given: [u8]) -> Location fails Problem {
  claim if succeeds { result.path.bytes == given }

  path = given.utf8() else fail Problem.unknown
  split = paths.split(path) else fail Problem.unknown
  definition = schema.definitions.get(split.name) else fail Problem.unknown

  pattern = definition.pattern
  is_well_formed = split.keys.size == pattern.key_count()
    and split.keys.all(key => paths.is_key(key))
    and pattern.fill(split.keys) == path
  if not is_well_formed {
    fail Problem.wrong_form(pattern.fill(List.filled(pattern.key_count(), "KEY")))
  }

  var keys = List<Value>()
  for at, kind in definition.key_types {
    keys.push(kind.read(split.keys[at]) else fail Problem.bad_key(kind))
  }

  Location { path, definition, key_words: split.keys, keys }
}

// Returns what's here once it's given the value that `word` spells.
pub fn Location.item(self, word: [u8]) -> Item fails Problem {
  claim if succeeds { result.value.is_spelled(word) }
  claim if succeeds and not @definition.is_list { @definition.type.allows(result.value) }

  value = @read_value(word)
  var needs = @definition.needs_at(@key_words)
  if not @definition.targets.is_empty() {
    key = if @definition.is_list { @key_words[@key_words.size - 1] } else { value.word() }
    if not paths.is_key(key) { fail Problem.not_a_key }

    // The list that it refers to is in the entries around this one.
    target_keys = @key_words[..@definition.targets[0].key_count() - 1] + [key]
    for target in @definition.targets { needs.push(Need { path: target.fill(target_keys) }) }
  }

  Item { value, needs }
}

fn Location.read_value(self, word: [u8]) -> Value fails Problem {
  if @definition.is_list {
    return if word.is_empty() { :entry } else { fail Problem.entry_has_value }
  }

  @definition.type.read(word) else fail Problem.bad_value(@definition.type)
}

// The settings that a switch had at one moment, and the schema that they fit.
pub type Running { pub readonly schema: Schema, pub readonly settings: Settings }

// These are just the settings that were given, each with its value as it was spelled.
spec fn are_as_given(items: Items, given: [Setting]) -> Bool {
  (every setting in given {
    any path, item in items { setting.spells(path, item) }
  })
    and every path, item in items {
      any setting in given { setting.spells(path, item) }
    }
}

spec fn Setting.spells(self, path: Text, item: Item) -> Bool {
  @path == path.bytes and item.value.is_spelled(@value)
}

// Checks and copies the running settings, which may come in any order. A required one may be
// missing, so that she can mend what a failed rollback has left, but only while nothing depends on
// it. Any setting whose `needs` name it is refused. So is any that refers to the entry that lacks
// it, unless the missing setting has `needs` of its own.
export fn Running.new(schema: Schema, given: [Setting]) -> Running fails Refusal {
  // An undo puts back what's copied here, so nothing may be lost, changed or made up.
  claim if succeeds { are_as_given(result.settings.items, given) }

  var items = Items(), found = List<Complaint>()
  for at, setting in given {
    invariant if found.is_empty() { are_as_given(items, given[..at]) }

    {
      location = locate(schema, setting.path)
      if items.has(location.path) { fail Problem.repeated }
      items[location.path] = location.item(setting.value)
    } catch problem {
      found.push(Complaint.about(setting.path, problem))
    }
  }

  if not found.is_empty() { fail Refusal { complaints: found } }
  checked = Settings.of(items) catch unworkable {
    fail Refusal { complaints: unworkable.lacks.map(lack => Complaint.of_lack(lack)) }
  }

  Running { schema, settings: checked }
}
