// The names of players and streets.
import unicode
import ./letters

pub const max_name_length = 20

// Other players see a name in the server's own lines, so it mustn't be able to pass for one.
pub fn is_name(text: Str) -> Bool {
  text.char_count() <= max_name_length
    and text.char_list().all(is_name_char)
    and letters.takes_up_room(text)
}

fn is_name_char(char: Char) -> Bool {
  if char is '-' | '_' { return true }
  is_visible = unicode.is_printable(char) and not letters.is_invisible(char)
  is_visible and not char.is_space() and not unicode.is_punctuation_or_symbol(char)
}

// Two spellings of one name, such as "Ann" and "ann", have the same key.
pub fn name_key(name: Str) -> Text { letters.without_extra_dots(unicode.name_key(name)) }

expect is_name(each("Ann", "Zoë", "mary-jo", "no_7", "अनु", "x".repeat(20)))
expect not is_name(each("", "Ann:", "a b", "a\u{200b}", "\u{1b}c", "x".repeat(21)))
