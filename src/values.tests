const vlan_id: Type = :number(Range { min: 1, max: 4094 })
const label: Type = :text(Range { min: 1, max: 4 })
const mode: Type = :choice(["access", "trunk"])

test "each type reads its own values" {
  expect Type.flag.read("true") == :flag(true)
  expect Type.flag.read("false") == :flag(false)
  expect vlan_id.read("1") == :number(1)
  expect vlan_id.read("4094") == :number(4094)
  expect label.read("wifi") == :text("wifi")
  expect label.read("né") == :text("né")
  expect mode.read("trunk") == :text("trunk")
}

test "each type refuses other words" {
  expect Type.flag.read(each("", "True", "1")) is none
  expect vlan_id.read(each("", "0", "4095", "ten", " 10", "99999999999999999999")) is none
  expect label.read(each("", "voice", "café")) is none
  expect mode.read(each("", "hybrid", "trunk ")) is none
}

test "a number has one spelling" {
  expect vlan_id.read(each("010", "+10")) is none
  expect Type.number(Range { min: -1, max: 1 }).read("-0") is none
}

test "text can't hold a control character or broken UTF-8" {
  expect label.read(['a', each(u8(0), '\n', 0x1b, 0xff)]) is none
  expect label.read("a{each("\r", "\t", "\u{7f}", "\u{85}", "\u{2028}", "\u{202e}")}") is none
}

test "a value is spelled as it was read" (kind: Type, word: Text, number: Int) {
  for spelling in [word, "{number}", "true"] {
    if kind.read(spelling) is some(value) { expect value.word() == spelling }
  }
}

expect [Type.flag, vlan_id, label, mode].all(kind => kind.is_usable())
expect not Type.number(Range { min: 2, max: 1 }).is_usable()
expect not Type.text(Range { min: -2, max: -1 }).is_usable()
expect not Type.text(Range { min: 2, max: 1 }).is_usable()
expect each(Type.number(Range { min: 1, max: 1 }), Type.text(Range { min: 1, max: 1 })).is_usable()
expect not Type.choice([]).is_usable()
