// Every character that has this property in Unicode's tables.
fn having(property: Str) -> List<Char> {
  ranges = unicode.property_ranges(property) else panic("it's a property")
  var found = List<Char>()
  for range in ranges.chunks(2) {
    for code in range[0]..=range[1] { found.push(Char.of(u32(code)) else continue) }
  }

  found
}

test "no space or invisible character changes a name's key, wherever it is" {
  (before, after) = each(("", "Lot7é"), ("Lot", "7é"), ("Lot7e", "\u{301}"), ("Lot7é", ""))
  for unseen in having("White_Space") + having("Default_Ignorable_Code_Point") {
    expect name_key("{before}{unseen}{after}") == name_key("Lot7é")
  }
}

test "every kind of hyphen or dash has the same key" {
  for dash in having("Dash_Punctuation") + ['\u{2212}'] {
    expect name_key("G{dash}1") == name_key("G-1")
  }
}

test "names that differ in a character that shows, other than by case, have different keys" {
  shown = List.filled_by(94, i => Char(u8(33 + i))).filter(it => it is not 'A'..='Z')
  keys = shown.map(it => name_key("G{it}1")) + [name_key("G1"), name_key("Gé1")]
  expect Set.of(keys).size == keys.size
}
