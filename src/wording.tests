// Letters, marks and numbers spell a name, unless they're invisible.
test "a file's name keeps each character that spells the rack's name, and no other" {
  for code in 0..0x110000 {
    c = Char.of(u32(code)) else continue
    kind = unicode.category(c)
    if kind is :unassigned | :private_use { continue }
    spells = "LMN".has(kind.label[0]) and not unicode.is_default_ignorable(c)
    stem = file_stem("1{c}2")
    if spells {
      expect unicode.name_key(stem) == unicode.name_key("1{c}2")
    } else {
      expect stem == "1-2"
    }
  }
}
