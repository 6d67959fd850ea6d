# Notes

## Rules that must always hold

1. My revision is accepted only if the fewest word insertions, deletions and replacements that make
   it fit the allowance, and it's never refused for its edits when they do fit. Typing a rumor back
   as it was shown is never an edit.
2. Every word in a final rumor, caught or not, is credited to exactly one player: the one who put it
   there. Nobody takes my word by passing it on, but one that's moved, or dropped and later put back,
   goes to whoever put it in last.
3. If several ways to make a revision have the fewest edits, the one that keeps the most words decides
   the credit. If they still tie, then reading from the left, each kept word is as early as it can be
   in the version handed over, and then in the new one. So the earlier copy of a doubled word is kept,
   and so is the first of two swapped neighbors.
4. Until the reveal, I see only my own words, the versions handed to me and those that come home, and
   nobody else sees my secret words. No refusal, guess or page of notes tells me more, and nor does an
   earlier game, unless a ready-made rumor comes round again.
5. No street gets a ready-made rumor twice in its first ten games, whoever comes and goes.
6. A game has four to ten players. Every rumor stops once at every other door, and I get one
   revision of it.
7. What goes next door is the last sentence that the server whispered back to me in that round, and
   once the round has ended it can't change. A `fix` is as if I had said the corrected sentence: its
   edits count from the version that I was handed, the slip leaves no trace in my notes, the reveal or
   the scores, and nobody else can tell.
8. My score is what I earned from the rumors revealed so far, and each guess counts for one rumor. A
   word of mine earns nothing if it's caught, and its full points if it isn't. Nobody learns of a
   catch before that rumor's reveal.
9. A player who goes quiet or loses their connection can't hold up the street for good, and nobody
   else can take their seat.
10. If I'm cut off and come back within a minute, before the round's deadline, I still have my turn,
    if my street was kept. No deadline is ever put off for me.
11. For 5 seconds after time runs out on me, no move of mine counts in the next round.
12. One spare `done`, within 5 seconds of my sentence or second guess, never costs me a turn.
13. `look` and `rejoin` show my turn as it stands, and of anyone else's only whether they're waited
    for.

## Other rules

### Names and words

- A name of a player or a street is 1 to 20 letters, digits, hyphens or underscores, in any script.
  It can't be blank, or only accents. Case is ignored when names are compared.
- A rumor has 1 to 60 words, of at most 64 bytes each, once they've been separated.
- Invisible characters are dropped before the words are separated, and the Greek question mark counts
  as a semicolon. In words and in names, the Turkish İ is a capital of the plain i.
- Words match letter for letter, so "dont" and "don't" differ, as do ß and SS, and a Latin and a
  Cyrillic o.
- A currency sign is whatever Unicode calls one, and only the one beside the digit stays. So "$$5" is
  "$5", and "$.50" is "50".
- An accent with no letter isn't a word, but it keeps any punctuation between itself and a word.

### Sentences and fixes

- A refused `say` or `fix` costs nothing.
- A player can fix any sentence that they said in this round, even a rumor that they said just as they
  heard it, and even after typing `done`. One who passed has said nothing.
- A fix that puts back a word that the player was handed undoes that edit, so the word keeps its
  credit, and wasn't dropped.
- In a lobby, or for a player who's late, `fix` is refused as any move is. WRONG has to be one word to
  match anything. RIGHT is all of the line after it, so `fix goat big pig`, `fix goat` and a RIGHT that
  can't be shown are all told to give one word.
- A ready-made rumor counts as its player's own, though they can't fix it and `look` doesn't show it.
  Each game uses one up for every player, even one who writes their own. When too few of the 100 are
  left for a game, it draws from all of them again.

### Guesses, notes and scores

- While the table guesses about a rumor, everyone is shown its author's name.
- `dropped` reads its word as `guess` does, and shares its refusals. It's refused first if its word
  came home, then if the word isn't in the player's notes, and only then for naming themselves or the
  author, or for a second try at the word.
- For `dropped`, a word is in a player's notes if they started, were handed or passed on a sentence
  with it, in any rumor of this game. Their list of secret words doesn't count, and nor does a refused
  sentence, or a version that they only saw come home.
- Notes have even the doors that a player was away for, and never say whose rumor it was. A version
  that was passed on unchanged is shown with no marks.
- A secret word that one player plants twice in a rumor scores as a secret once, and then as an
  ordinary word. The reveal calls only the first copy a secret word, even if both are caught.
- A guess about a word that's there twice is right if it's right of either copy. The reveal names a
  word's catchers in the order that they joined.
- Players who tie for the highest score all win. Each game starts from no points.

### Turns and time

- Once a player's turn is over, `look` and `rejoin` leave out each line that invites a move or counts
  edits or guesses.
- Only a round's deadline makes a player late, and the end of someone's minute doesn't. Being late
  outlasts a `rejoin`, and carries from the last reveal into a new game.
- A `fix`, a refused move or a `rejoin` neither ends the 5 seconds for a spare `done` nor starts them
  again. A `dropped` counts as a guess there.

### Seats and connections

- A player is cut off when their connection ends during a game for any reason but `quit`, even if
  it's the server that closes it. Each new loss starts a new minute. In a lobby, they move out at
  once.
- The rumors at the door of a player who's away go on unchanged, and their key works for as long as
  the game lasts. Whoever isn't connected when it ends moves out.
- A seat's key takes it over even from a connection that's still open. A wrong key closes the
  connection that sent it.
- A connection is closed after an hour of silence, after a line of over 4096 bytes, or when it's
  256 KB behind in reading. Once it has been told goodbye, its commands are ignored.
