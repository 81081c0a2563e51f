expect split_list("400; 410,Floor 5;") == ["400", "410", "Floor 5"]
expect key(" Floor \u{a0}5A") == key("floor 5a") and key("5A") != key("5B")

test "any kind of space is a space, and a character that can't be seen is ignored" {
  expect key("Floor{each("\u{2009}", "\u{202f}", "\u{3000}", " \u{200b} ")}5") == key("Floor 5")
  hidden = each("\u{200b}", "\u{ad}", "\u{2060}", "\u{feff}")
  expect key("{hidden} 4{hidden}00{hidden}") == key("400")

  // So a name that has nothing else is blank.
  expect split_list("400; {hidden}") == ["400"]
}

fn chars_with(property: Str) -> List<Char> {
  ranges = unicode.property_ranges(property) else panic("Unicode has that property")
  var chars = List<Char>()
  for pair in ranges.chunks(2) {
    for code in pair[0]..=pair[1] {
      if Char.of(u32(code)) is some(c) { chars.push(c) }
    }
  }

  chars
}

// What a cell names, in the form in which names are compared.
fn named_by(cell: Str) -> List<Text> { split_list(cell).map(name => key(name)) }

test "every dash in Unicode is a hyphen, and curly quotes are straight ones" {
  for dash in chars_with("Dash") { expect named_by("4{dash}100") == named_by("4-100") }
  expect key("O{each("‘", "’", "ʼ", "′")}Neil") == key("O'Neil")
  expect key("The “Loft”") == key("The \"Loft\"")
}

test "every curly quote, high or low, is a straight one of as many marks" {
  expect named_by("4{each("‘", "’", "‚", "‛")}1") == named_by("4'1")
  expect named_by("4{each("“", "”", "„", "\u{201f}")}1") == named_by("4\"1")
}

test "every other form that Unicode has of a keyboard's character means the same in a cell" {
  var tried = 0
  for c in chars_with(each("Common", "Latin")) {
    plain = unicode.nfkc("{c}")
    if plain.size == 1 and plain != "{c}" {
      expect named_by("4{c}1") == named_by("4{plain}1")
      tried += 1
    }
  }

  expect tried > 50
}

test "every letter matches its own capital and small forms" {
  for c in chars_with("Cased") {
    expect key(unicode.upper("4{c}1")) == key("4{c}1")
    expect key(unicode.lower("4{c}1")) == key("4{c}1")
  }
}

test "I, İ, ı and i are one letter however they're typed, and other accents still matter" {
  letter = each("I", "İ", "ı", "i", "I\u{307}", "i\u{307}")
  expect key("{letter}ş") == key("iş") and key("{letter}\u{301}") == key("í")
  expect key("{letter}ş") != key(each("is", "íş", "ïş", "îş", "įş", "iş\u{307}"))
  expect key("Ż") != key("Z") and key("ė") != key("e")
}

test "names that differ by a keyboard's character stay apart, unless only its case differs" {
  visible = chars_with("ASCII").filter(c => c is '!'..='~')
  keys = Set.of(visible.map(c => key("4{c}1")) + [key("4 1"), key("41")])
  expect keys.size == visible.size - 26 + 2
}
