// Tries random schemas, with and without mistakes, against the model.

import random
import /src/schema { Schema }
import ./model { Model }

fn try_one_schema(model: Model) {
  at_fault = model.mistaken_nodes().map(node => model.name(node))
  _ = Schema.new(model.tree()) catch bad {
    expect at_fault.has(bad.node)
    return
  }

  expect at_fault == []
}

test "just the schemas with a mistake are refused, and the node that's named has one" (seed: u64) {
  set_time_limit(120s)
  var rng = random.new(seed)
  model = Model.random(edit rng)
  try_one_schema(model)
  for _ in 0..8 { try_one_schema(model.with_random_dependency(edit rng)) }
}
