// Proves that a trial's first record gives back the settings from before it.

part of record

// A record that's whole can only be refused by the schema. Otherwise it gives back each setting
// from before the trial, spelled as it was, and no other.
pub proof fn reads_back(plan: Plan, schema: Schema) {
  claim if write(plan) returns kept {
    if read(schema, kept) fails bad { bad is :misfit(_) }
  }

  claim if write(plan) returns kept {
    if read(schema, kept) returns found {
      is_among(found.before.items, plan.before.items)
        and is_among(plan.before.items, found.before.items)
    }
  }
}

spec fn is_among(items: Items, others: Items) -> Bool {
  every path, item in items {
    others.get(path) is some(other)
      and any word: Text { item.value.is_spelled(word) and other.value.is_spelled(word) }
  }
}

spec fn Saved.holds(self, items: Items) -> Bool {
  (every setting in @before {
    items.get(setting.path) is some(item) and item.value.is_spelled(setting.word)
  })
    and every path, _ in items {
      any setting in @before { setting.path == path }
    }
}
