import ./helpers { words }

// Passes a rumor through the versions, and returns each final word with its door.
fn credited(versions: [Str]) -> Text {
  var rumor = Rumor.new(words(versions[0]), 2)
  for version in versions[1..] { rumor.revise(words(version)) }
  rumor.credits.map(credit => "{credit.word}:{credit.door}").join(" ")
}

expect credited(["a goat", "a wet goat", "a wet llama"]) == "a:0 wet:1 llama:2"
expect credited(["a goat", "a wet goat", "a wet goat"]) == "a:0 wet:1 goat:0"

// A word that's taken out and put back belongs to whoever put it back.
expect credited(["a goat", "a", "a goat"]) == "a:0 goat:2"

// So does one that's moved, which costs two edits.
expect credited(["a b c d", "b c d a"]) == "b:0 c:0 d:0 a:1"

expect credited(["a", "a pickle", "a pickle pickle"]) == "a:0 pickle:1 pickle:2"
expect credited(["a big cat", "a big pickle", "a pickle jar"]) == "a:0 pickle:1 jar:2"

expect credited(["a b c", "x y z"]) fails TooManyEdits { .. }
expect credited(["a b c", "a b c d e f"]) fails TooManyEdits { .. }
expect credited(["a b c d", "d"]) fails TooManyEdits { .. }

// Every sentence that's at most one edit from this one, over a vocabulary of two words.
fn neighbors(sentence: List<Text>) -> List<List<Text>> {
  var found: List<List<Text>> = [sentence]
  for at in 0..=sentence.size {
    before = copy sentence[..at]
    if at < sentence.size { found.push(before + sentence[at + 1..]) }
    for word in words("x y") {
      found.push(before + [word] + sentence[at..])
      if at < sentence.size { found.push(before + [word] + sentence[at + 1..]) }
    }
  }

  found
}

// Spells a number's binary digits as words, apart from the leading 1.
fn numbered_sentence(number: Int) -> List<Text> {
  number.to_radix(2, 1).char_list()[1..].map(digit => if digit == '0' { "x" } else { "y" })
}

test "a revision is accepted just when two edits, made one after the other, can reach it" {
  opening = numbered_sentence(each(2..32))
  reachable = Set.of(neighbors(opening).flat_map(near => neighbors(near)))
  for number in 2..128 {
    var rumor = Rumor.new(opening, 2)
    _ = rumor.revise(numbered_sentence(number)) catch _ {}
    expect (rumor.versions.size == 2) == reachable.has(numbered_sentence(number))
  }
}
