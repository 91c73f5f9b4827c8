import ./values { Range }

fn flag(name: Str) -> Node { Node { name, shape: :setting(Leaf { type: :flag }) } }

fn group(name: Str, children: [Node]) -> Node { Node { name, shape: :group(children) } }

fn list(name: Str, children: [Node]) -> Node {
  Node { name, shape: :list(Entries { key: :number(Range { min: 1, max: 9 }), children }) }
}

test "lists and settings are found by name, and groups aren't" {
  schema = Schema.new([list("port", [group("stp", [flag("edge")])])])
  edge = schema.find("port/stp/edge") else panic("it was defined")
  expect edge.pattern.fill(["7"]) == "port[7]/stp/edge" and edge.lists == ["port"]
  expect schema.find("port")?.is_list == true
  expect schema.find(each("port/stp", "edge", "")) is none
}

test "a name that would confuse a path is refused" {
  expect Schema.new([group("a", [flag("b/c")])]) fails BadSchema {
    node: "a/b/c",
    mistake: :bad_name,
  }
}

test "a name may be repeated only under different nodes" {
  expect Schema.new([group("a", [flag("on")]), list("b", [flag("on")])]) succeeds
  expect Schema.new([each(group("a", []), list("a", []), flag("a")), flag("a")]) fails BadSchema {
    node: "a",
    mistake: :repeated_name,
  }
}

test "a type with no values is refused" {
  expect Schema.new([
    Node { name: "mode", shape: :setting(Leaf { type: :choice([]) }) },
  ]) fails BadSchema { node: "mode", mistake: :unusable_type }
}
