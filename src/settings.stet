// A whole switch's settings, and what it means for them to work.

import ./values { Value }

// Another setting or entry that has to exist, and to have one of these values if any are given.
pub data Need { path: Text, one_of: List<Value> = [] }

// One setting or entry.
pub data Item { value: Value, needs: List<Need> = [] }

// Items by their paths.
pub type Items = Map<Text, Item>

pub fn Need.is_met_in(self, items: Items) -> Bool {
  claim if not items.has(@path) { not result }
  claim if items.get(@path) is some(found) {
    result == (@one_of.size == 0 or any allowed in @one_of { allowed == found.value })
  }

  item = items.get(@path) else return false
  @one_of.is_empty() or @one_of.has(item.value)
}

// Whatever a setting depends on is there.
pub spec fn is_workable(items: Items) -> Bool {
  every _, item in items {
    every need in item.needs { need.is_met_in(items) }
  }
}

pub type Settings { pub readonly items: Items }
  claim is_workable(@items)

// A setting, and the first thing that it lacks.
pub data Lack { path: Text, need: Need }

pub data Unworkable { lacks: List<Lack> }

// The setting that a Lack names does exist, and does lack that.
spec fn is_true_of(lack: Lack, items: Items) -> Bool {
  items.get(lack.path) is some(item)
    and item.needs.has(lack.need)
    and not lack.need.is_met_in(items)
}

pub fn Settings.of(take items: Items) -> Settings fails Unworkable {
  claim succeeds == is_workable(old items)
  claim if succeeds { identical(result.items, old items) }

  lacks = find_lacks(items)
  if not lacks.is_empty() { fail Unworkable { lacks } }
  Settings { items }
}

fn find_lacks(items: Items) -> List<Lack> {
  claim result.is_empty() == is_workable(items)
  claim every lack in result { is_true_of(lack, items) }

  var lacks = List<Lack>()
  for path, item in items {
    if item.needs.first_where(need => not need.is_met_in(items)) is some(need) {
      lacks.push(Lack { path, need })
    }
  }

  lacks
}
