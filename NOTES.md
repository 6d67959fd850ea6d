# Notes

## Open questions about the spec

- Is a street that everyone has left still the same street, for rule 16? An empty street is gone, and
  remembering every name would let anyone fill the server's memory. So friends who all leave, and join
  again under the same name, have a new street, and can get a ready-made rumor that they've had.

## Rules that must always hold

1. My revision is accepted only if the fewest word insertions, deletions and replacements that make
   it fit the allowance, and it's never refused for its edits when they do fit. That goes for a fixed
   one too, whose edits are counted from the version that I was handed.
2. Every word in a final rumor, caught or not, is credited to exactly one player: the one who put it
   there. Nobody takes my word by passing it on.
3. Until the reveal, I see only my own words and the versions handed to me, and nobody else sees my
   secret words. My notes and the answers to my guesses tell me nothing more. No refusal gives
   anything away either, and nor does an earlier game, unless a ready-made rumor comes round again,
   which rule 16 limits.
4. A game has four to ten players. Every rumor stops once at every other door, and I get one
   revision of it.
5. A player who goes quiet or loses their connection can't hold up the street for good, and nobody
   else can take their seat.
6. My score is what I earned from the rumors revealed so far, and each guess counts for one rumor.
7. For 5 seconds after time runs out on me, no move of mine counts in the next round.
8. If I'm cut off and come back within a minute, before the round's deadline, I still have my turn,
   if my street was kept. No deadline is ever put off for me.
9. Typing a rumor back as it was shown is never an edit.
10. A word of mine earns nothing if it's caught, and its full points if it isn't. Nobody learns of a
    catch before that rumor's reveal.
11. If I've said a sentence in a round, what goes next door is the last one that the server whispered
    back to me. My notes, the reveal and the scores show no trace of a slip that I fixed.
12. Once a round has ended, nothing that I said in it can change.
13. Nobody else can tell that I fixed a word.
14. One spare `done`, within 5 seconds of my sentence or second guess, never costs me a turn.
15. When either copy of a word could be kept, with as few edits and as many words kept, the earlier
    one is.
16. No street gets a ready-made rumor twice in its first ten games, whoever comes and goes.
17. `look` and `rejoin` show my turn as it stands, and of anyone else's only whether they're waited
    for.

## Other rules

- A name of a player or a street is 1 to 20 letters, digits, hyphens or underscores, in any script.
  It can't be blank, or only accents. Case is ignored when names are compared.
- A word is what lies between spaces or the separators in README.md, in lower case, without
  invisible characters, and without the punctuation or symbols at its ends, apart from the signs in
  README.md. So "Goat!" is "goat", "$$5" is "$5", and "$.50" is "50". A currency sign is whatever
  Unicode calls one. An accent with no letter isn't a word.
- Invisible characters are dropped before the words are separated. The Greek question mark counts as
  a semicolon. Other look-alikes, such as a full-width comma, separate nothing.
- Two words are the same only if they have the same letters and the same marks inside. So "dont" and
  "don't" differ, as do ß and SS, and letters that only look alike, such as a Latin and a Cyrillic
  o.
- In words and in names, the Turkish İ is a capital of the plain i.
- A rumor has 1 to 60 words, of at most 64 bytes each, once they've been separated.
- A connection is closed after an hour of silence, after a line of over 4096 bytes, or when it's
  256 KB behind in reading. Time in the lobby counts as silence.
- Any player on a street can start its game. Nobody can join until that game is over.
- Only `fix` can change an accepted sentence. A refused `say` or `fix` costs nothing.
- In a lobby, or for a player who's late, `fix` is refused as any move is. After that it's refused if
  they've said nothing in this round, then if WRONG isn't in what they said, then if RIGHT isn't one
  word, and last if the corrected version is over the allowance.
- A player who passed has said nothing, even if they got a spare rumor. One who said a rumor just as
  they heard it can fix it, and so can one who typed `done` or `pass` after their sentence.
- RIGHT is all of the line after WRONG, so `fix goat big pig` and `fix goat` are told to give one
  word. So is a RIGHT with a character that can't be shown. A WRONG that isn't one word is in no
  sentence.
- A fix that puts back a word that the player was handed undoes that edit, so the word keeps the
  credit that it had, and wasn't dropped.
- If time runs out on a player in the last reveal, and a new game starts within 5 seconds, their
  moves are refused for the rest of those 5 seconds. Rejoining doesn't end the 5 seconds either.
- The 5 seconds for a spare `done` run from the sentence or second guess. A `fix`, a refused move or a
  `rejoin` neither ends them nor starts them again. A `dropped` counts as a guess.
- A player who passes instead of writing a rumor gets a spare one, which counts as theirs.
- Each game uses up a spare rumor for every player, even one who writes their own. When too few of
  the 100 are left for a game, it draws from all of them again.
- A player is cut off when their connection ends during a game for any reason but `quit`, even if
  it's the server that closes it. Each new loss starts a new minute. In a lobby, they move out at
  once.
- Nobody waits for a player who's away. Their rumors go on unchanged, and their key works for as
  long as the game lasts. Whoever isn't connected when it ends moves out.
- A round that ends because a player's minute is over makes nobody late. Only its deadline does.
- Everyone may see who's done with a round, and who's still being waited for.
- Once a player's turn is over, `look` and `rejoin` leave out each line that invites a move or counts
  edits or guesses. The rumor, the secret words, the neighbors and the lines about catches and `notes`
  stay. A player who passed is shown no sentence of their own, even if they got a spare rumor.
- While the table guesses, everyone is shown the version that came home, with its author's name.
  The opening sentence and the versions in between stay hidden, apart from those in their own notes.
- There's one reveal, after the guesses on every rumor.
- A player may guess once about a word of a rumor, and can't name themselves or its author. That goes
  for `dropped` too, which also reads its word as `guess` does, and shares its other refusals.
- `dropped` is refused first if its word came home, then if the word isn't in the player's notes, and
  only then for naming themselves or the author, or for a second try at the word.
- A word is in a player's notes if it's in a sentence that they started, were handed at a door or
  passed on, in any rumor of this game. Their list of secret words doesn't count, and nor does a
  refused sentence, a slip that they fixed, or a version that they only saw come home.
- Notes have the secret words from door 1 on, and the player's own rumor, even a spare one, once
  their turn at writing is over. They have every door so far, even one that the player was away for,
  and never say whose rumor it was. A version that was passed on unchanged is shown with no marks.
- `notes` works in every round, even for a player who's done or late, and nobody else hears of it. In
  a lobby it's refused as a move is.
- A secret word that one player plants twice in a rumor scores as a secret once, and then as an
  ordinary word. A guess about a word that's there twice is right if it's right of either copy.
- A catch takes the points from every copy of that word that its planter has in that rumor, and from
  no other. The reveal names the catchers in the order that they joined. Of two caught copies of a
  secret word, it calls only the first a secret word.
- If several ways to make a revision have the fewest edits, the one that keeps the most words decides
  the credit. If they still tie, then reading from the left, each kept word is as early as it can be
  in the version handed over, and then in the new one. So if two doubled words can't both keep their
  earlier copy, the one on the left does, and of two swapped neighbors, the first is kept.
- A word that's moved, or dropped and later put back, is credited to whoever put it in last.
- Players who tie for the highest score all win. Each game starts from no points.
- A seat's key takes it over even from a connection that's still open. A wrong key closes the
  connection that sent it.
- Once a connection has been told goodbye, its commands are ignored.
