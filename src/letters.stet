// What words and names have in common: a difference that a reader can't see shouldn't count.
import unicode

// These are drawn as a blank, though Unicode calls them neither spaces nor ignorable.
table is_blank(char: Char) -> Bool {
  '\u{2800}'                 => true  // Braille pattern blank
  '\u{fffc}'                 => true  // object replacement character
  '\u{13441}' or '\u{13442}' => true  // Egyptian hieroglyph blanks
  '\u{16fe4}'                => true  // Khitan filler
  '\u{1d159}'                => true  // null notehead
  else                       => false
}

pub fn is_invisible(char: Char) -> Bool { unicode.is_default_ignorable(char) or is_blank(char) }

pub fn without_invisibles(text: Str) -> Text {
  var visible = ""
  for char in text.chars {
    if not is_invisible(char) { visible.push_char(char) }
  }

  visible
}

// This is false for empty text, and for accents that have no letter under them.
pub fn takes_up_room(text: Str) -> Bool { unicode.display_width(text) > 0 }

const dot_above = '\u{307}'

// In lower case, Unicode spells the Turkish İ as an i and a second dot, which looks like a plain i.
// This drops that dot, and returns the text in NFC.
pub fn without_extra_dots(lowered: Str) -> Text {
  var plain = ""
  for char in unicode.nfd(lowered).chars {
    if char != dot_above or not plain.ends_with("i") { plain.push_char(char) }
  }

  unicode.nfc(plain)
}

expect without_extra_dots(each("i", "i\u{307}", "i\u{307}\u{307}")) == "i"
expect without_extra_dots("z\u{307}e\u{301}") == "żé"
