// What words and names have in common: a difference that a reader can't see shouldn't count.
import unicode

const dot_above = '\u{307}'

// In lower case, Unicode spells the Turkish İ as an i and a second dot, which looks like a plain i.
// This drops that dot, and returns the text in NFC.
pub fn without_extra_dots(lowered: Str) -> Text {
  var plain = ""
  for char in unicode.nfd(lowered).chars {
    if char != dot_above or not plain.ends_with("i") { plain.push_char(char) }
  }

  unicode.nfc(plain)
}

expect without_extra_dots(each("i", "i\u{307}", "i\u{307}\u{307}")) == "i"
expect without_extra_dots("z\u{307}e\u{301}") == "żé"
