// The types that a setting can have, and how a value of each is spelled.

// Both ends are included.
pub data Range { min: Int, max: Int }

// What a setting may hold, or what a list's keys may be.
pub type Type =
  // `true` or `false`.
  | flag
  // A whole number in this range.
  | number(Range)
  // One line of text, whose size in bytes is in this range.
  | text(Range)
  // One of these words.
  | choice(List<Text>)

// A list's entry has no value but its presence, which is `entry`. A choice is given as its `text`.
pub type Value = entry | flag(Bool) | number(Int) | text(Text)

fn Range.has(self, number: Int) -> Bool { @min <= number <= @max }

pub spec fn Value.is_spelled(self, word: [u8]) -> Bool {
  match self {
    :entry => word.is_empty()
    :flag(is_on) => word == if is_on { "true".bytes } else { "false".bytes }
    :number(number) => word == signed_decimal(number)
    :text(text) => word == text.bytes
  }
}

pub spec fn Type.allows(self, value: Value) -> Bool {
  match self {
    :flag => value is :flag(_)
    :number(range) => value is :number(number) and range.min <= number <= range.max
    :text(sizes) => value is :text(text) and sizes.min <= text.size <= sizes.max
    :choice(words) => value is :text(text) and words.has(text)
  }
}

// Returns the value that a word spells, if that's of this type.
pub fn Type.read(self, word: [u8]) -> Value? {
  claim if result is some(value) { @allows(value) and value.is_spelled(word) }
  claim if word.utf8() is some(given) {
    if is_printable(given) {
      every value: Value {
        if @allows(value) and value.is_spelled(word) { result is not none }
      }
    } else {
      result is none
    }
  }

  text = try word.utf8()

  // A zero byte would cut the text short in C, and a line break could forge a line of a plan.
  if not is_printable(text) { return none }

  match self {
    :flag => if text is "true" | "false" { :flag(text == "true") } else { none }
    :number(range) => {
      // A number has just one spelling, or vlan[10] and vlan[010] would pass for two entries.
      number = try text.to_int()
      if range.has(number) and text == "{number}" { :number(number) } else { none }
    }
    :text(sizes) => if sizes.has(text.size) { :text(text) } else { none }
    :choice(words) => if words.any(choice => choice == text) { :text(text) } else { none }
  }
}

pub fn is_printable(text: Str) -> Bool {
  claim result == every char in text.chars { not char.is_unsafe_to_print() }

  for char in text.chars {
    invariant (every later in _rest.chars { not later.is_unsafe_to_print() })
      == every each_char in text.chars { not each_char.is_unsafe_to_print() }

    if char.is_unsafe_to_print() { return false }
  }

  true
}

// Returns whether this type makes sense, which it doesn't if it lists or spans no values.
pub fn Type.is_usable(self) -> Bool {
  match self {
    :flag => true
    :number(range) => range.min <= range.max
    :text(sizes) => 0 <= sizes.min <= sizes.max
    :choice(words) => not words.is_empty() and words.all(word => is_printable(word))
  }
}

// Describes the type's values, in words that can follow "has to be".
pub fn Type.description(self) -> Text {
  match self {
    :flag => "true or false"
    :number(range) => "a whole number from {range.min} to {range.max}"
    :text(sizes) => "printable text of {sizes.min} to {sizes.max} bytes"
    :choice(words) => words.join(" or ")
  }
}

// Returns the value's one spelling, as running settings and edits give it. An entry's is empty.
export fn Value.word(self) -> Text {
  claim @is_spelled(result)

  match self {
    :entry => ""
    :flag(is_on) => "{is_on}"
    :number(number) => "{number}"
    :text(text) => text
  }
}
