import ./nodes { Entries, Leaf }
import ./values { Range }

fn flag(name: Str) -> Node { Node { name, shape: :setting(Leaf { type: :flag }) } }

fn group(name: Str, children: [Node]) -> Node { Node { name, shape: :group(children) } }

fn list(name: Str, children: [Node]) -> Node {
  Node { name, shape: :list(Entries { key: :number(Range { min: 1, max: 9 }), children }) }
}

test "lists and settings are found by name, and groups aren't" {
  schema = Schema.new([list("port", [group("stp", [flag("edge")])])])
  edge = schema.definitions.get("port/stp/edge") else panic("it was defined")
  expect edge.pattern.fill(["7"]) == "port[7]/stp/edge" and edge.parent == "port"
  expect schema.definitions.get("port")?.is_list == true
  expect schema.definitions.get(each("port/stp", "edge", "")) is none
}

test "a name that would confuse a path is refused" {
  expect Schema.new([group("a", [flag("b/c")])]) fails BadSchema {
    node: "a/b/c",
    mistake: :bad_name,
  }
}

test "a group's name is checked, and so is a list's name and the type of its keys" {
  expect Schema.new([each(group("a/b", []), list("a/b", []))]) fails BadSchema {
    node: "a/b",
    mistake: :bad_name,
  }

  expect Schema.new([
    Node { name: "a", shape: :list(Entries { key: :choice([]) }) },
  ]) fails BadSchema { node: "a", mistake: :unusable_type }
}

test "a name may be repeated only under different nodes" {
  expect Schema.new([group("a", [flag("on")]), list("b", [flag("on")])]) succeeds
  expect Schema.new([each(group("a", []), list("a", []), flag("a")), flag("a")]) fails BadSchema {
    node: "a",
    mistake: :repeated_name,
  }
}

test "a type with no values is refused" {
  expect Schema.new([
    Node { name: "mode", shape: :setting(Leaf { type: :choice([]) }) },
  ]) fails BadSchema { node: "mode", mistake: :unusable_type }
}

fn needing(node: Node, setting: Str, one_of: [Text] = []) -> Node {
  Node { ..node, needs: [Condition { setting, one_of }] }
}

fn reference(name: Str, list: Str, is_required: Bool = false) -> Node {
  digit = Type.number(Range { min: 1, max: 9 })
  Node { name, shape: :setting(Leaf { type: digit, refers_to: list, is_required }) }
}

fn required(name: Str) -> Node {
  Node { name, shape: :setting(Leaf { type: :flag, is_required: true }) }
}

fn message_for(nodes: [Node]) -> Text {
  _ = Schema.new(nodes) catch e { return e.message() }
  "accepted"
}

test "a setting needs its entry, and the conditions of the groups around it" {
  stp = needing(group("stp", [needing(flag("edge"), "port/up")]), "bridging", ["true"])
  schema = Schema.new([list("port", [stp, flag("up")]), flag("bridging")])
  needs = schema.definitions["port/stp/edge"].needs
  expect needs.map(need => need.pattern.fill(["7"])) == ["port[7]", "bridging", "port[7]/up"]
  expect needs.map(need => copy need.one_of) == [[], [:flag(true)], []]
}

test "a node needs every one of its conditions" {
  needs: List<Condition> = ["a", "b", "c"].map(setting => Condition { setting })
  schema = Schema.new([flag("a"), flag("b"), flag("c"), Node { ..flag("d"), needs }])
  expect schema.definitions["d"].needs.map(need => need.pattern.name()) == ["a", "b", "c"]
}

test "a reference needs an entry, with the settings that it always must have" {
  acl = list("acl", [flag("log"), required("permit"), needing(required("loud"), "acl/log")])
  schema = Schema.new([reference("filter", "acl"), acl])
  targets = schema.definitions["filter"].targets
  expect targets.map(target => target.fill(["3"])) == ["acl[3]", "acl[3]/permit"]
}

test "a reference needs all that its entry must have, however many settings, and in groups too" {
  acl = list("acl", [required("a"), group("b", [required("c"), required("d")]), required("e")])
  expect Schema.new([reference("filter", "acl"), acl]).definitions["filter"].targets
      .map(target => target.name())
    == ["acl", "acl/a", "acl/b/c", "acl/b/d", "acl/e"]
}

test "a dependency has to name the right kind of node" {
  expect message_for([reference("a", "b")]) == "a: it refers to b, which isn't a list"
  expect message_for([reference("a", "b"), flag("b")]) == "a: it refers to b, which isn't a list"
  expect message_for([needing(flag("a"), "b")]) == "a: it needs b, which isn't a setting"
  expect message_for([needing(flag("a"), "b"), list("b", [])])
    == "a: it needs b, which isn't a setting"
  expect message_for([needing(flag("a"), "b", ["yes"]), flag("b")])
    == "a: it needs a value that b can't have"
}

test "a dependency can't reach into another list's entries" {
  port = list("port", [flag("up"), list("queue", [])])
  expect Schema.new([port, group("ports", [needing(flag("a"), "port/up")])]) fails BadSchema {
    node: "ports/a",
    mistake: :ambiguous_entry("port/up"),
  }

  expect Schema.new([port, reference("a", "port/queue")]) fails BadSchema {
    node: "a",
    mistake: :ambiguous_entry("port/queue"),
  }
}

test "dependencies can't go round in a circle" {
  expect message_for([needing(flag("a"), "a")]) == "a: it depends on itself, by way of a"
  expect message_for([needing(flag("a"), "b"), needing(flag("b"), "a")])
    == "a: it depends on itself, by way of b"
}

test "an entry may refer to another in its list, unless each one has to" {
  expect Schema.new([list("port", [reference("mirror", "port")])]) succeeds
  expect Schema.new([
    list("port", [reference("mirror", "port", is_required: true)]),
  ]) fails BadSchema { node: "port/mirror", mistake: :cycle("port/mirror") }
}

test "each other mistake has a message that names the node" {
  expect message_for([flag("a b")])
    == "a b: a name can only have letters, digits, dashes, underscores and dots"
  expect message_for([flag("a"), flag("a")]) == "a: two nodes have this name"
  expect message_for([Node { name: "a", shape: :setting(Leaf { type: :choice(["x\ny"]) }) }])
    == "a: its type has no values, or one that can't be printed"
  expect message_for([list("b", [flag("c")]), needing(flag("a"), "b/c")])
    == "a: it depends on b/c, but isn't inside the list that holds that"
}
