// The types that the model's nodes can have, each with just a few words, so that settings often
// meet. The words are awkward ones: one begins another, or looks like part of a path.

import /src/values { Range, Type, Value }

// The first two words can be keys. `bad_word` isn't of this type.
pub data Vocabulary { type: Type, words: List<Text>, values: List<Value>, bad_word: Text }

fn numbers(min: Int, max: Int, some_numbers: [Int], bad_word: Str) -> Vocabulary {
  Vocabulary {
    type: :number(Range { min, max }),
    words: some_numbers.map(number => "{number}"),
    values: some_numbers.map(number => Value.number(number)),
    bad_word,
  }
}

fn texts(kind: Type, words: [Text], bad_word: Str) -> Vocabulary {
  Vocabulary { type: kind, words, values: words.map(word => Value.text(word)), bad_word }
}

pub const vocabularies: List<Vocabulary> = [
  numbers(1, 10, [1, 10, 2], "11"),
  numbers(-1, 1, [-1, 1, 0], "-2"),
  numbers(Int.min_value(), Int.max_value(), [Int.min_value(), Int.max_value(), 0], "01"),
  texts(:text(Range { min: 0, max: 2 }), ["1", "10", ""], "100"),
  texts(:text(Range { min: 1, max: 8 }), ["n", "n/n", "n]/n[n"], "n\nn"),
  texts(:text(Range { min: 2, max: 4 }), ["[n[", " né", "[]"], "n"),
  texts(:choice(["true", "trunk", "1"]), ["trunk", "true", "1"], "tru"),
  Vocabulary {
    type: :flag,
    words: ["true", "false"],
    values: [:flag(true), :flag(false)],
    bad_word: "1",
  },
]

// This fails the test if the value isn't one of these, as when it has the wrong type.
pub fn Vocabulary.word_for(self, value: Value) -> Text {
  @words[@values.find(value) else panic("{value} isn't among {@values}")]
}
