// A whole switch's settings, and what it means for them to work.

import ./values { Value }

// Another setting or entry that has to exist, and to have one of these values if any are given.
pub data Need { path: Text, one_of: List<Value> = [] }

// One setting or entry.
pub data Item { value: Value, needs: List<Need> = [] }

// Items by their paths.
pub type Items = Map<Text, Item>

// Returns a setting's value as she'd type it, or none if it isn't there.
pub fn word_at(items: Items, path: Str) -> Text? { items.get(path).map(item => item.value.word()) }

pub fn Need.is_met_in(self, items: Items) -> Bool {
  claim if not items.has(@path) { not result }
  claim if items.get(@path) is some(found) {
    result == (@one_of.size == 0 or any allowed in @one_of { allowed == found.value })
  }

  item = items.get(@path) else return false
  @one_of.is_empty() or @one_of.has(item.value)
}

// Whatever a setting depends on is there.
pub spec fn is_workable(items: Items) -> Bool {
  opaque
  every _, item in items {
    every need in item.needs { need.is_met_in(items) }
  }
}

pub type Settings { pub readonly items: Items }
  claim is_workable(@items)

// A setting, and all that it lacks.
pub data Lack { path: Text, needs: List<Need> } where not needs.is_empty()

pub data Unworkable { lacks: List<Lack> }

// Each setting that's named does lack those things, and each that lacks anything is named.
pub spec fn are_the_lacks(lacks: [Lack], items: Items) -> Bool {
  (every lack in lacks {
    items.get(lack.path) is some(item) and lack.needs == item.unmet_needs(items)
  })
    and every path, item in items {
      item.unmet_needs(items).is_empty() or lacks.any(lack => lack.path == path)
    }
}

pub fn Item.unmet_needs(self, items: Items) -> List<Need> {
  claim every need: Need {
    result.has(need) == (@needs.has(need) and not need.is_met_in(items))
  }

  @needs.filter(need => not need.is_met_in(items))
}

pub fn Settings.of(take items: Items) -> Settings fails Unworkable {
  claim succeeds == is_workable(old items)
  claim if succeeds { identical(result.items, old items) }
  claim if fails unworkable { are_the_lacks(unworkable.lacks, old items) }

  lacks = find_lacks(items)
  if not lacks.is_empty() { fail Unworkable { lacks } }
  Settings { items }
}

fn find_lacks(items: Items) -> List<Lack> {
  claim result.is_empty() == is_workable(items)
  claim are_the_lacks(result, items)

  var lacks = List<Lack>()
  for path, item in items {
    needs = item.unmet_needs(items)
    if not needs.is_empty() { lacks.push(Lack { path, needs }) }
  }

  lacks
}
