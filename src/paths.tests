const tagged: Pattern = Pattern.top().child("port").entries().child("tagged").entries()

expect tagged.name() == "port/tagged" and tagged.key_count() == 2
expect tagged.fill(["Gi1/0/1", "20"]) == "port[Gi1/0/1]/tagged[20]"
expect Pattern.top().child("port").entries().child("mode").fill(["1", "20"]) == "port[1]/mode"

expect split("system/hostname") == SplitPath { name: "system/hostname", keys: [] }
expect split("port[1") is none

expect entries_around("port[1/1]/tagged[20]") == ["port[1/1]"]
expect entries_around("port[1]/queue[2]/weight") == ["port[1]", "port[1]/queue[2]"]

expect entries_around("a[1]/b[2]/c[3]/d[4]/e")
  == ["a[1]", "a[1]/b[2]", "a[1]/b[2]/c[3]", "a[1]/b[2]/c[3]/d[4]"]

test "a path splits into the name and keys that it was made from" (port: Text, vlan: Text) {
  if is_key(port) and is_key(vlan) {
    expect split(tagged.fill([port, vlan])) == SplitPath { name: "port/tagged", keys: [port, vlan] }
  }
}

expect is_name("access-vlan") and is_key("Gi1/0/1")
expect not is_name(each("", "a/b", "a[", "a b"))

test "a name can have just letters, digits, dashes, underscores and dots" {
  allowed = "abcdefghijklmnopqrstuvwxyzABCDEFGHIJKLMNOPQRSTUVWXYZ0123456789-_."
  for code in 0..256 {
    expect is_name("a{Char(u8(code))}") == allowed.bytes.has(u8(code))
  }
}

expect not is_key(each("", "1]/tagged[20"))
