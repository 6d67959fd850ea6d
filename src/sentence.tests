import ./names { is_name, name_key }

expect parse("The Mayor, I hear... keeps a \"GOAT\"!")
  == ["the", "mayor", "i", "hear", "keeps", "a", "goat"]

expect parse("don’t  -- tell\tmy mother-in-law") == ["don't", "tell", "my", "mother-in-law"]

// Words that look the same are the same, however they were typed.
expect parse(each("café", "CAFÉ", "cafe\u{301}", "ca\u{200b}fé", "\u{202e}café")) == ["café"]
expect parse("we're #\u{fe0f}\u{20e3} 1 in अनु") == ["we're", "1", "in", "अनु"]
expect parse("two\u{a0}words") == ["two", "words"]

expect parse(each("", "  ", "?! ...")) fails :no_words
expect parse(each("up \u{1b}[A arrow", "back \u{8} space")) fails :unprintable
expect parse("a ".repeat(60)).size == 60
expect parse("a ".repeat(61)) fails :too_many_words
expect parse("a".repeat(64)).size == 1
expect parse("a".repeat(65)) fails :word_too_long

test "a sentence that's typed back as it was shown has the same words" (text: Text) {
  words = parse(text) catch _ { return }
  expect parse(words.join(" ")) == words
}

fn all_chars() -> List<Char> {
  List.filled_by(0x110000, code => u32(code)).filter_map(code => Char.of(code))
}

test "any capital makes the same word and the same name as its small letter" {
  for capital in all_chars().filter(char => unicode.lower_char(char) != char) {
    small = "a{unicode.lower_char(capital)}a"
    for typed in ["a{capital}a", unicode.nfd("a{capital}a")] {
      expect parse(typed) == parse(small)
      expect name_key(typed) == name_key(small)
    }
  }
}

// Unicode gives these a letter's or a symbol's category, or a mark's, but they're drawn as nothing.
const drawn_blank =
  "\u{115f}\u{1160}\u{2800}\u{3164}\u{ffa0}\u{fffc}\u{13441}\u{13442}\u{16fe4}\u{1d159}"

fn can_be_seen(text: Str) -> Bool {
  unicode.display_width(text) > 0
    and not text.char_list().any(char => char.is_space() or drawn_blank.contains("{char}"))
}

test "whatever is typed, each word and each name can be seen, and has no gap in it" {
  for char in all_chars().filter(char => unicode.category(char) is not :unassigned | :private_use) {
    for typed in ["{char}", "a{char}a", "#{char}"] {
      words = parse(typed) catch _ { [] }
      expect words.filter(word => not can_be_seen(word)) == []
      expect not is_name(typed) or can_be_seen(typed)
    }
  }
}
