# Reviews

## 2027-01-07, at commit 5472139

**No bug was found.**

### What was tried

All of it was on the built server, over TCP.

- 240 random games of 4, 5, 7 and 10 players, with allowances of 1, 2, 3 and 10, and with fixes,
  rejoins and both kinds of guess. Which moves were accepted, the histories, credits, scores and
  winners all agreed with a model written for this review.
- Odd text: quotes, numbers, emoji, control and invisible characters, bare accents, Greek, Turkish,
  Persian, Hebrew and Chinese, and the server's own lines. Each sentence that was accepted could be
  typed back as no edit. Also the limits on words and lines, CR LF, and a line that arrives in parts.
- On the real clock: a deadline, each kind of late move, rejoining and fixing after 57 seconds,
  rejoining after 62, and a restart during a game.
- 1,000 of the largest games, ten at a time, with 81,000 fixes. The server peaked at 33 MB.
- Five clients flooding it, one of which read nothing. Another street got its answers within 6 ms,
  and its deadline on time. A game also carried on when the server filled, at 4,016 connections.

### For the owner to decide

Each of these was seen. The documents allow for it or leave it open, but it could hurt a player. The
likeliest come first.

1. **A spare `done` costs the next round.** Dan is the last to finish guessing. He makes his two
   guesses and types `done`, as he would after one. His second guess had ended the round, so the
   `done` gives up both of his guesses at the next rumor, and can't be taken back.
2. **The secret order can be worked out before the guesses.** Dan's notes had Bob's rumor at door 1,
   Ann's at door 2 and Cat's at door 3. Every rumor goes round one ring, so Ann's went to Bob, Dan and
   Cat, as the reveal confirmed. Once he knows whose rumor is whose, which each homecoming tells him,
   he can name for certain who changed it before him and after him in a game of four.
3. **A line that's over 5 seconds late can rewrite somebody else's rumor.** With `--edits 10`, Ann
   missed the writing, and sent her opening `say the vicar won a prize` 5.3 seconds late. It was taken
   as her version of "cat keeps a goat". With the default allowance, it takes a short or similar rumor.
4. **A stranger can take over a lobby.** Eve guessed the name Elm, joined three friends, and typed
   `start`. The fourth friend was then shut out. Nobody can remove a player.
5. **One person can use up the 100 kept streets.** Starting 100 games and dropping their connections
   took 0.14 seconds. A real table that then lost its connections, as on one shared Wi-Fi, lost its
   game at once, and a rejoin a second later got "That key opens no door there."
6. **A capital can count in Turkish.** İ is read as the capital of i, but I isn't read as the capital
   of ı. Bob was handed "ılık su", and said `Ilık su`. That cost an edit, passed on "ilık su", and gave
   him a point for Ann's word. A player named Işık can't be guessed as `ışık` or `IŞIK`. README.md says
   that capitals don't count, but English needs I for i, so the two rules pull against each other.
7. **One edit can be a whole phrase.** "goat" became `goat-eating-nun-of-elm-street` in one edit. In
   Chinese, a full-width comma separates nothing, so one edit replaced a whole sentence, and 22
   characters without a space are refused as too long a word.
8. **Swapping two neighboring words always takes the later one.** "the big soggy goat" said as "the
   soggy big goat" is `the [+soggy] big [-soggy] goat`, so whoever planted "soggy" loses it, even if
   the player thought that they were moving "big".
9. **Look-alikes can fool the table.** "Аnn", with a Cyrillic А, can join beside "Ann", and a guess
   typed in Latin letters never names her. An accent (U+0301) on each side keeps a word's punctuation,
   so a word can be `[+soggy]`, like an edit in the reveal, or just a hyphen, with no letter at all.
