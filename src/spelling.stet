// Says what can be the name of a suite, a tenant or a row, and which spellings are the same name.
import unicode

pub type Name = Text
  where is_name(it), "can't be blank, or have a line break or a control character"

fn is_name(text: Str) -> Bool {
  not looks_blank(text) and not text.chars.any(c => c.is_unsafe_to_print())
}

fn looks_blank(text: Str) -> Bool {
  text.chars.all(c => c.is_space() or unicode.is_default_ignorable(c))
}

// Splits a cell that lists several suites or ids.
pub fn split_list(cell: Str) -> List<Text> {
  unicode
    .split_where(cell, c => as_typed("{c}") is ";" | ",")
    .map(part => copy unicode.trim(part))
    .filter(part => not looks_blank(part))
}

// Two spellings name the same thing if they differ only in case, in spacing, or in typography and
// characters that can't be seen, which come along with text that's pasted.
pub fn key(name: Str) -> Text {
  visible = Text.from_chars(name.chars.filter(c => not unicode.is_default_ignorable(c)))
  unicode.words(with_one_i(unicode.name_key(as_typed(visible)))).join(" ")
}

// Ignores case alone, for a word that has to be spelled just so.
pub fn fold_case(word: Str) -> Text { with_one_i(unicode.fold_full(word)) }

// Turkish pairs I with ı and İ with i, so all four count as one letter. With its accents taken
// apart, İ is an i and a dot.
fn with_one_i(lower_case: Str) -> Text {
  unicode.nfd(lower_case).replace("ı", "i").replace("i\u{307}", "i")
}

// Turns dashes, curly quotes and forms such as full-width digits into the keyboard's own.
fn as_typed(text: Str) -> Text {
  Text.from_chars(unicode.nfkc(text).chars.map(c => match c {
    '‘' | '’' | '‚' | '‛' | 'ʼ' | '′' => '\''
    '“' | '”' | '„' | '\u{201f}' => '"'
    '−' | '⁓' => '-'  // Unicode files these two dashes under other categories.
    else => if unicode.category(c) == :dash_punctuation { '-' } else { c }
  }))
}
