// Paths such as port[Gi1/0/1]/tagged[20], which name a setting or a list's entry. A key is in
// brackets, so that it can hold the slashes that ports' names often have.

const name_bytes = ascii_set_where(c => c is 'a'..='z' | 'A'..='Z' | '0'..='9' | '-' | '_' | '.')

// Returns whether a schema's node may have this name.
pub fn is_name(name: Str) -> Bool {
  not name.is_empty() and name.bytes.all(c => name_bytes.has(c))
}

// Returns whether a word can be a key. One with a closing bracket would spell some other path.
pub fn is_key(word: [u8]) -> Bool { not word.is_empty() and not word.has(']') }

// A path taken apart, such as the name port/tagged with the keys Gi1/0/1 and 20.
pub data SplitPath { name: Text, keys: List<Text> }

// Returns none if a bracket isn't closed.
pub fn split(path: Str) -> SplitPath? {
  var name = "", keys = List<Text>(), rest = path
  while rest.cut('[') is (before, some(inside)) {
    (key, after) = inside.cut(']')
    name.add(before)
    keys.push(key)
    rest = try after
  }

  SplitPath { name: name + rest, keys }
}

// No key has a closing bracket, so each one in a path ends an entry.
pub spec fn is_inside(path: [u8], entry: [u8]) -> Bool {
  0 < entry.size < path.size and path[..entry.size] == entry and entry[entry.size - 1] == ']'
}

// Returns the entries that a path is inside, such as port[1] for port[1]/mode.
pub fn entries_around(path: Str) -> List<Str> {
  claim every entry: Text { result.has(entry) == is_inside(path, entry) }

  var entries = List<Str>()
  for at in 0..path.size - 1 {
    if path[at] == ']' { entries.push(path[..at + 1]) }
  }

  entries
}

// A path with gaps for its keys, such as port[]/tagged[].
pub type Pattern { text: Text = "" }

// The pattern of a schema's top, which is above every node.
pub fn Pattern.top() -> Pattern { Pattern {} }

pub fn Pattern.child(self, name: Str) -> Pattern {
  Pattern { text: if @text.is_empty() { name } else { "{@text}/{name}" } }
}

// The pattern of the entries, if this is the pattern of a list.
pub fn Pattern.entries(self) -> Pattern { Pattern { text: "{@text}[]" } }

// The name that a schema knows this by, such as port/tagged.
pub fn Pattern.name(self) -> Text { @text.replace("[]", "") }

pub fn Pattern.key_count(self) -> Int { @text.count("[]") }

// Returns a path, with the first of these keys in the gaps. Since the rest are ignored, a setting's
// keys also give the path of whatever else is in one of the entries around it.
pub fn Pattern.fill(self, keys: [Text]) -> Text {
  var path = ""
  for gap, piece in @text.split_text("[]") {
    if gap > 0 { path.add("[{keys[gap - 1]}]") }
    path.add(piece)
  }

  path
}
