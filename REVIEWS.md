# Reviews

## 2027-01-07, a second review, at commit cf53f07

**One bug was found.** It's rare, and it puts a word's points on the wrong player.

### Bug: with a second edit beside a doubled word, the later copy is kept

NOTES.md says, "When a word is doubled or undoubled, the earlier copy is the one that's kept." That
held when it was the only edit. Both games below have the default options, and start from Ann's "the
mayor keeps a goat". Everyone types `done` at the guesses.

**Undoubling.** "peacock" is a secret word of Dan's, and not of Cat's.

    Door 1, Dan:  say the mayor keeps a peacock goat
    Door 2, Cat:  say the mayor keeps a peacock peacock goat
    Door 3, Bob:  say the mayor keeps a very peacock old goat

- Right: Bob's version takes two edits and keeps six words, whichever copy is kept. So the earlier
  one, Dan's, stays: `a [+very] peacock [peacock -> old] goat`. Dan earns 5 for a secret word that got
  past two doors, and the totals are Dan 5, Bob 2, Ann 0, Cat 0.
- The program printed `a [peacock -> very] peacock [+old] goat`, credited "peacock" to Cat, and gave
  "Scores: Bob 2, Cat 1, Ann 0, Dan 0". In a repeat, a guess that named the word's first planter was
  judged wrong.

**Doubling.** "forbidden" is a secret word of Cat's, and not of Dan's.

    Door 1, Cat:  say the mayor keeps a forbidden old goat
    Door 2, Dan:  say the mayor keeps forbidden forbidden goat
    Door 3, Bob:  say the mayor keeps forbidden goat

- Right: Dan's version ties in the same way, so the earlier copy is Cat's:
  `[-a] forbidden [old -> forbidden] goat`. Bob keeps that copy, so Cat earns 5, and Dan nothing.
- The program printed `[a -> forbidden] forbidden [-old] goat`, which makes Cat's the later copy. Bob's
  edit then removed it, and the totals were "Scores: Dan 1, Ann 0, Bob 0, Cat 0".

### What else was tried

All of it was on the built server, over TCP, and none of it showed a bug.

- Words that are doubled and undoubled with no other edit, or replaced and later put back.
- A connection that ends halfway through a `say`, a half-closed one, and a screen that's due while a
  line is half typed. Half a line was never taken as a move.
- Guesses with Greek, German, decomposed and all-digit names, a refused `join` to a new street, and
  options just outside their ranges.
- Lines of about 4,000 bytes of stacked accents, sigmas and Hangul, in `say`, `fix` and `guess`. The
  slowest took 7 ms.
- 200 of the largest games in a row, on the same ten connections. The server peaked at 8 MB.
- 900 streets with one deadline, which all moved on within 1.1 seconds of it. Then 899 of them lost
  every connection at once, and exactly 100 were kept.
- The server paused past a deadline, and SIGTERM during a game.

### For the owner to decide

Each of these was seen, and they add to the nine in the review below. The likeliest come first.

1. **`look` doesn't follow my turn.** It says "You have 2 guesses." after one guess, and after both.
   At a door, after my `say`, it shows the version that I was handed, and tells me to type `say`.
2. **A spare `done` costs a door too.** This is the earlier review's first case, outside the guessing.
   Dan wrote his rumor last, and typed `done`. That passed at door 1, and his revision was refused.
3. **Signs and units vanish from a rumor.** "won £500 and 10% off at -5 degrees & I ❤ it" went next
   door as "won 500 and 10 off at 5 degrees i it". Changing £ to $, or -5 to +5, is no edit. NOTES.md
   says that symbols go, but README.md and the help speak only of punctuation.
4. **A table soon knows the ready-made rumors.** There are ten. With four players passing, 17 of 19
   games repeated one from the game before. Whoever remembers it can see each word that was planted or
   dropped, though rule 3 says that an earlier game gives nothing away.
5. **With `--edits 3`, I can take a word that I left alone.** Dan planted his secret word in "a big wet
   furious goat". Bob dropped "big wet" and added "old brown", which is four edits. It was accepted as
   three replacements, so Bob got a point for "furious", and Dan got nothing. SPEC.md does ask for the
   fewest edits.
6. **A name takes no punctuation.** `guess goat, Cat` is accepted, but `guess goat Bob.` gets "Nobody
   here has that name." It costs no guess.
7. **One player can scroll everyone's screen away.** Bob rejoined and hung up 1,000 times in half a
   second, which sent Ann 2,000 lines. Nothing limits that, and nobody can remove him.

## 2027-01-07, at commit 5472139

**No bug was found.**

### What was tried

All of it was on the built server, over TCP.

- 240 random games of 4, 5, 7 and 10 players, with allowances of 1, 2, 3 and 10, and with fixes,
  rejoins and both kinds of guess. Which moves were accepted, the histories, credits, scores and
  winners all agreed with a model written for this review.
- Odd text: quotes, numbers, emoji, control and invisible characters, bare accents, Greek, Turkish,
  Persian, Hebrew and Chinese, and the server's own lines. Each sentence that was accepted could be
  typed back as no edit. Also the limits on words and lines, CR LF, and a line that arrives in parts.
- On the real clock: a deadline, each kind of late move, rejoining and fixing after 57 seconds,
  rejoining after 62, and a restart during a game.
- 1,000 of the largest games, ten at a time, with 81,000 fixes. The server peaked at 33 MB.
- Five clients flooding it, one of which read nothing. Another street got its answers within 6 ms,
  and its deadline on time. A game also carried on when the server filled, at 4,016 connections.

### For the owner to decide

Each of these was seen. The documents allow for it or leave it open, but it could hurt a player. The
likeliest come first.

1. **A spare `done` costs the next round.** Dan is the last to finish guessing. He makes his two
   guesses and types `done`, as he would after one. His second guess had ended the round, so the
   `done` gives up both of his guesses at the next rumor, and can't be taken back.
2. **The secret order can be worked out before the guesses.** Dan's notes had Bob's rumor at door 1,
   Ann's at door 2 and Cat's at door 3. Every rumor goes round one ring, so Ann's went to Bob, Dan and
   Cat, as the reveal confirmed. Once he knows whose rumor is whose, which each homecoming tells him,
   he can name for certain who changed it before him and after him in a game of four.
3. **A line that's over 5 seconds late can rewrite somebody else's rumor.** With `--edits 10`, Ann
   missed the writing, and sent her opening `say the vicar won a prize` 5.3 seconds late. It was taken
   as her version of "cat keeps a goat". With the default allowance, it takes a short or similar rumor.
4. **A stranger can take over a lobby.** Eve guessed the name Elm, joined three friends, and typed
   `start`. The fourth friend was then shut out. Nobody can remove a player.
5. **One person can use up the 100 kept streets.** Starting 100 games and dropping their connections
   took 0.14 seconds. A real table that then lost its connections, as on one shared Wi-Fi, lost its
   game at once, and a rejoin a second later got "That key opens no door there."
6. **A capital can count in Turkish.** İ is read as the capital of i, but I isn't read as the capital
   of ı. Bob was handed "ılık su", and said `Ilık su`. That cost an edit, passed on "ilık su", and gave
   him a point for Ann's word. A player named Işık can't be guessed as `ışık` or `IŞIK`. README.md says
   that capitals don't count, but English needs I for i, so the two rules pull against each other.
7. **One edit can be a whole phrase.** "goat" became `goat-eating-nun-of-elm-street` in one edit. In
   Chinese, a full-width comma separates nothing, so one edit replaced a whole sentence, and 22
   characters without a space are refused as too long a word.
8. **Swapping two neighboring words always takes the later one.** "the big soggy goat" said as "the
   soggy big goat" is `the [+soggy] big [-soggy] goat`, so whoever planted "soggy" loses it, even if
   the player thought that they were moving "big".
9. **Look-alikes can fool the table.** "Аnn", with a Cyrillic А, can join beside "Ann", and a guess
   typed in Latin letters never names her. An accent (U+0301) on each side keeps a word's punctuation,
   so a word can be `[+soggy]`, like an edit in the reveal, or just a hyphen, with no letter at all.
