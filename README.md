# Heard It Next Door

A word party game for four to ten players, who reach its server with any line-by-line TCP client.
Bend each rumor a little as it passes your door, and try to plant words that survive the whole
street.

## Running it

    stet build
    tmp/main --listen 127.0.0.1:9000

Each player connects, as with `nc 127.0.0.1 9000`, and types `join STREET NAME`. Friends who choose
the same street play together, and one server holds many streets. To let in other machines, listen
on `0.0.0.0:9000`. Nothing is encrypted, and nothing is saved when the server stops.

`--edits N` sets the allowance at each door (1 to 10, and 2 by default). `--seconds N` sets the time
limit for each round (20 to 1800, and 120 by default).

## Playing

Once everyone has joined, anyone types `start`. A round ends when everyone is done, or time is up.

1. **Write.** Start a rumor: `say The mayor keeps a goat.`
2. **Pass it on.** All the rumors go from door to door at once, in a secret order, and you get three
   secret words. Type the whole sentence your way, as in `say the mayor keeps a soggy goat`, or
   `pass`. Each word that you add, drop or replace is one edit. Capitals and punctuation don't count.
3. **Guess.** As each rumor comes home, you get two guesses at who slipped in what:
   `guess soggy Bob`. Type `done` to stop early.
4. **The reveal.** The server prints each rumor's history, its credits and the scores. Type `done`
   for the next.

| Points | For |
|-|-|
| 1 | a word of yours that comes home in someone else's rumor |
| 3, and 1 for each later door | the same, if it's one of your secret words |
| 2 | a right guess |

`look` shows where things stand, `help` has the rules, and `quit` leaves. If you're cut off during a
game, connect again and type the `rejoin` line that you were given when you joined. NOTES.md has the
finer rules.

## What's proved

- A revision is accepted only if some insertions, deletions and replacements of words make it within
  the allowance. If you still have your turn, the game refuses it only when none do. Splitting a
  typed line into words, and the limits on its size, are only tested.
- The alignment has the fewest edits, and of those that tie, it keeps the most words.
- Every word of a final rumor is credited to exactly one player: the one at the door where the
  alignment brought it in. That word is in every version from theirs on. Passing a rumor on unchanged
  takes nobody's word, and no door but the author's is credited with more words than the allowance.
- Until the reveal, the game gives a player only the version handed to them and their own secret
  words, and then the versions that came home. Turning that into text, wording the refusals and
  sending each to the right connection are only tested.
- A game has four to ten players. Each rumor stops once at every other player's door, and gets
  exactly one version there.

## What's only tested

Guesses, points, the order of the rounds, dealing, the lobby, time limits, leaving and rejoining. The
tests run the server on a simulated network, with players acting at once, and read the mail of
generated games for leaks. test/run.stet plays ten of the largest games at once on the built server.

Indexes and arithmetic that aren't proved safe are checked at run time. If such a check fails in a
command, that command is undone and its connection ends.
