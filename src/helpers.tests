// What the tests of several modules share.

// Splits at spaces only. It doesn't use `sentence`, so the text has to be written as it's kept.
pub fn words(text: Str) -> List<Text> { text.words().map(word => copy word) }
