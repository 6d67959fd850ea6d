import ./names { is_name, name_key }

expect parse("The Mayor, I hear... keeps a \"GOAT\"!")
  == ["the", "mayor", "i", "hear", "keeps", "a", "goat"]

expect parse("don’t  -- tell\tmy mother-in-law") == ["don't", "tell", "my", "mother-in-law"]

// Words that look the same are the same, however they were typed.
expect parse(each("café", "CAFÉ", "cafe\u{301}", "ca\u{200b}fé", "\u{202e}café")) == ["café"]
expect parse("we're #\u{fe0f}\u{20e3} 1 in अनु") == ["we're", "1", "in", "अनु"]
expect parse("two\u{a0}words") == ["two", "words"]

// NFC spells each of these symbols in several parts, and none may stay behind on the word.
expect parse(each("\u{2adc}0\u{2adc}", "\u{1d160}0\u{1d160}")) == ["0"]

// A stray accent outside a bracket keeps that bracket in the word.
expect parse("[+soggy]") == ["soggy"]
expect parse("\u{301}[+soggy]\u{301}") == ["\u{301}[+soggy]\u{301}"]

expect parse(each("", "  ", "?! ...")) fails :no_words
expect parse(each("up \u{1b}[A arrow", "back \u{8} space")) fails :unprintable
expect parse("a ".repeat(60)).size == 60
expect parse("a ".repeat(61)) fails :too_many_words
expect parse("a".repeat(64)).size == 1
expect parse("a".repeat(65)) fails :word_too_long

expect one_word(each("goat", "Goat!", "...goat", "goat ?")) == "goat"
expect one_word(each("1,000", "mother-in-law", "a".repeat(64))) is not none
expect one_word(each("", "...", "\u{301}", "pig,hen", "pig hen", "a".repeat(65), "a\u{8}b")) is none

test "a sentence that's typed back as it was shown has the same words" (text: Text) {
  words = parse(text) catch _ { return }
  expect parse(words.join(" ")) == words
}

fn all_chars() -> List<Char> {
  List.filled_by(0x110000, code => u32(code)).filter_map(code => Char.of(code))
}

test "any capital makes the same word and the same name as its small letter" {
  for capital in all_chars().filter(char => unicode.lower_char(char) != char) {
    small = "a{unicode.lower_char(capital)}a"
    for typed in ["a{capital}a", unicode.nfd("a{capital}a")] {
      expect parse(typed) == parse(small)
      expect name_key(typed) == name_key(small)
    }
  }
}

// Unicode gives these a letter's or a symbol's category, or a mark's, but they're drawn as nothing.
const drawn_blank =
  "\u{115f}\u{1160}\u{2800}\u{3164}\u{ffa0}\u{fffc}\u{13441}\u{13442}\u{16fe4}\u{1d159}"

fn can_be_seen(text: Str) -> Bool {
  unicode.display_width(text) > 0
    and not text.char_list().any(char => char.is_space() or drawn_blank.contains("{char}"))
}

test "whatever is typed, each word and each name can be seen, and has no gap in it" {
  for char in all_chars().filter(char => unicode.category(char) is not :unassigned | :private_use) {
    for typed in ["{char}", "a{char}a", "#{char}"] {
      words = parse(typed) catch _ { [] }
      expect words.filter(word => not can_be_seen(word)) == []
      expect not is_name(typed) or can_be_seen(typed)
    }
  }
}

const separators: List<Text> = [",", ";", ":", "!", "?", "–", "—", "…", "..", "...", "--", "---"]

// Each of these is one word. They begin and end with digits, accents and a Greek final sigma.
const lone_words: List<Text> = [
  "a",
  "Goat",
  "7",
  "10:30",
  "1,000",
  "٣",
  "U.S",
  "mother-in-law's",
  "and/or",
  "a.-b",
  "ΟΔΟΣ",
  "e\u{301}",
]

type Pick = Int where 0 <= it < 12

test "a separator parts words as a space does, unless it's a comma or colon in a number" (
  first: Pick,
  rest: List<(Pick, Pick)>,
) {
  var typed = copy lone_words[first], spaced = copy lone_words[first]
  for (gap, next) in rest {
    (mark, word) = (separators[gap], lone_words[next])
    is_in_number = mark is "," | ":" and typed[typed.size - 1].is_digit() and word[0].is_digit()
    typed.add(mark + word)
    spaced.add(if is_in_number { mark + word } else { " " + word })
  }

  expected = spaced.words().map(word => spoken(word))
  if expected.size > max_words {
    expect parse(typed) fails :too_many_words
  } else if expected.any(word => word.size > max_word_size) {
    expect parse(typed) fails :word_too_long
  } else {
    expect parse(typed) == expected
  }
}

test "of all characters, only spaces and the separators part two words" {
  for char in all_chars().filter(char => unicode.is_printable(char)) {
    parts = char.is_space() or separators.has(unicode.nfc("{char}"))
    expect parse("a{char}a").size == if parts { 2 } else { 1 }
  }
}

// An invisible character or a Greek question mark can turn into a separator as it's shown.
const awkward = "aΣ1£%,:.- \u{200b}\u{301}\u{37e}"

test "any short mix of marks is shown as words that can be typed back" {
  var texts: List<Text> = [""]
  for _ in 0..4 {
    texts = texts.flat_map(text => awkward.char_list().map(char => "{text}{char}"))
  }

  for text in texts {
    words = parse("1{text}1")
    expect parse(words.join(" ")) == words
    expect parse("1{text.replace("\u{200b}", "")}1") == words
  }
}

// The limits are on the words, and not on what's typed between two spaces.
expect parse("a,".repeat(60)).size == 60
expect parse("a,".repeat(61)) fails :too_many_words
expect parse("{"a".repeat(64)},{"b".repeat(64)}").size == 2

test "of all marks and symbols, only a currency sign or % stays at a word's end, beside a digit" {
  for mark in all_chars().filter(char => unicode.is_punctuation_or_symbol(char)) {
    is_sign = mark == '%' or unicode.category(mark).label == "Sc"
    stays = if is_sign { "{mark}" } else { "" }
    for (typed, word) in [
      ("{mark}0", "{stays}0"),
      ("9{mark}", "9{stays}"),
      ("({mark}{mark}1,000{mark}{mark}).", "{stays}1,000{stays}"),
      ("{mark}\u{200b}5K{mark}", "{stays}5k"),
      ("{mark}No5{mark}", "no5{stays}"),
      ("{mark}-5*{mark}", "5"),
      ("{mark}٣{mark}", "٣"),
      ("{mark} 5 {mark}", "5"),
    ] {
      expect (typed, parse(typed)) == (typed, [word])
      expect parse(word) == [word]

      // A guess is read without being split, and has to name the same word.
      if not typed.has(' ') { expect spoken(typed) == word }
    }
  }
}
