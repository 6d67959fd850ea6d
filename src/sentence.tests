import ./names { name_key }

expect parse("The Mayor, I hear... keeps a \"GOAT\"!")
  == ["the", "mayor", "i", "hear", "keeps", "a", "goat"]

expect parse("don’t  -- tell\tmy mother-in-law") == ["don't", "tell", "my", "mother-in-law"]

// Words that look the same are the same, however they were typed.
expect parse(each("café", "CAFÉ", "cafe\u{301}", "ca\u{200b}fé", "\u{202e}café")) == ["café"]
expect parse("two\u{a0}words") == ["two", "words"]

expect parse(each("", "  ", "?! ...")) fails :no_words
expect parse("up \u{1b}[A arrow") fails :unprintable
expect parse("a ".repeat(60)).size == 60
expect parse("a ".repeat(61)) fails :too_many_words
expect parse("a".repeat(64)).size == 1
expect parse("a".repeat(65)) fails :word_too_long

test "a sentence that's typed back as it was shown has the same words" (text: Text) {
  words = parse(text) catch _ { return }
  expect parse(words.join(" ")) == words
}

fn all_chars() -> List<Char> {
  List.filled_by(0x110000, code => u32(code)).filter_map(code => Char.of(code))
}

test "any capital makes the same word and the same name as its small letter" {
  for capital in all_chars().filter(char => unicode.lower_char(char) != char) {
    small = "a{unicode.lower_char(capital)}a"
    for typed in ["a{capital}a", unicode.nfd("a{capital}a")] {
      expect parse(typed) == parse(small)
      expect name_key(typed) == name_key(small)
    }
  }
}
