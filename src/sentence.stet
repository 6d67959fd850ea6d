// Turns what a player types into words. A rumor is spoken, so it has no capitals, and no
// punctuation around its words. Changing those is then neither an edit nor a way to send a signal.
import unicode
import ./letters

pub const max_words = 60
pub const max_word_size = 64

pub type SentenceError = no_words | too_many_words | word_too_long | unprintable

pub fn parse(text: Str) -> List<Text> fails SentenceError {
  claim if succeeds { 1 <= result.size <= max_words }

  // Invisible characters go first, or one could hide a run of marks that the next player then sees,
  // and types back.
  visible = letters.without_invisibles(text)
  var words = List<Text>()
  for typed in unicode.words(spaced_out(visible)) {
    word = plain_form(typed)
    if not word.char_list().all(unicode.is_printable) { fail SentenceError.unprintable }
    if word.size > max_word_size { fail SentenceError.word_too_long }
    if letters.takes_up_room(word) { words.push(word) }
  }

  if words.is_empty() { fail SentenceError.no_words }
  if words.size > max_words { fail SentenceError.too_many_words }
  words
}

// Returns the word that `parse` makes of this text, if it makes exactly one.
pub fn one_word(text: Str) -> Text? {
  words = parse(text) catch _ { return none }
  if words is [word] { word } else { none }
}

// Puts a space in place of each mark that separates words.
fn spaced_out(visible: Str) -> Text {
  chars = visible.char_list()
  var spaced = ""
  for at, char in chars {
    is_gap = separates(chars.get(at - 1) else ' ', char, chars.get(at + 1) else ' ')
    spaced.push_char(if is_gap { ' ' } else { char })
  }

  spaced
}

fn separates(before: Char, mark: Char, after: Char) -> Bool {
  match mark {
    ';' | '!' | '?' | '–' | '—' | '…' => true
    '\u{37e}' => true  // The Greek question mark is shown as a semicolon.
    ',' | ':' => not (before is '0'..='9' and after is '0'..='9')
    '.' | '-' => before == mark or after == mark
    else => false
  }
}

// Returns the form in which a word is kept, shown and compared. It's empty for bare punctuation.
// Unlike `one_word`, it doesn't split the text or check any limit.
pub fn spoken(typed: Str) -> Text { plain_form(letters.without_invisibles(typed)) }

fn plain_form(visible: Str) -> Text {
  folded = letters.without_extra_dots(unicode.lower(visible.replace("’", "'")))
  trimmed(folded.char_list())
}

// Drops the punctuation and symbols at a word's ends, apart from a sign that's beside a digit.
fn trimmed(chars: [Char]) -> Text {
  are_symbols = List.filled_by(chars.size, at => is_symbol(chars.get(at - 1) else ' ', chars[at]))
  var first = are_symbols.find(false) else return ""
  var last = are_symbols.find_last_where(is_one => not is_one) else panic("there was a first")
  if chars[first] is '0'..='9' and is_sign(chars.get(first - 1) else ' ') { first -= 1 }
  if chars[last] is '0'..='9' and is_sign(chars.get(last + 1) else ' ') { last += 1 }
  Text.from_chars(chars[first..last + 1])
}

// Punctuation counts too. NFC spells a few symbols in two or three parts, which all have to go.
fn is_symbol(before: Char, char: Char) -> Bool {
  match char {
    '\u{338}' => before == '\u{2add}'                // the slash of the forking sign
    '\u{1d165}' | '\u{1d16e}'..='\u{1d172}' => true  // the stem and flags of a musical note
    else => unicode.is_punctuation_or_symbol(char)
  }
}

fn is_sign(char: Char) -> Bool { char == '%' or unicode.category(char) is :currency_symbol }
