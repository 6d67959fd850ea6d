# Heard It Next Door

A word party game for four to ten players, who reach its server with any line-by-line TCP client.
Bend each rumor a little as it passes your door, and try to plant words that survive the whole
street.

## Running it

    stet build
    tmp/main --listen 127.0.0.1:9000

Each player connects, as with `nc 127.0.0.1 9000`, and types `join STREET NAME`. Friends who choose
the same street play together, and one server holds many streets. To let in other machines, listen
on `0.0.0.0:9000`. Nothing is encrypted, and nothing is saved when the server stops.

Anyone who can reach the server can join a lobby, or crowd out the streets that are kept while nobody
is connected. Nobody can remove a player.

`--edits N` sets the allowance at each door (1 to 10, and 2 by default). `--seconds N` sets the time
limit for each round (20 to 1800, and 120 by default).

## Playing

Once everyone has joined, anyone types `start`. A round ends when everyone is done, or time is up.

1. **Write.** Start a rumor: `say The mayor keeps a goat.`
2. **Pass it on.** All the rumors go from door to door at once, in a secret order, and you get three
   secret words. Type the whole sentence your way, as in `say the mayor keeps a soggy goat`, or
   `pass`. Each word that you add, drop or replace is one edit. Capitals don't count, and nor does
   punctuation around a word.
3. **Guess.** As each rumor comes home, you get two guesses at who slipped in what:
   `guess soggy Bob`. You can also spend one on who took a word out, as in `dropped goat Cat`, if
   that word is in your `notes` and didn't come home. Type `done` to stop early.
4. **The reveal.** The server prints each rumor's history, its credits and the scores. Type `done`
   for the next.

If you mistype a word in your rumor or at a door, `fix sogy soggy` puts the second word in place of
every copy of the first, and whispers the sentence back. That's the one that goes next door, and the
slip leaves no trace. You stay done, nobody else hears of it, and you may fix as often as you like.
At a door, the corrected sentence still has to fit the allowance. It's too late once the round has
ended, so the last player to speak gets no chance.

At either end of a word, a currency sign or `%` stays if it's directly beside a digit, 0 to 9. It's
part of the word in every command, so `£500`, `$500` and `500` all differ. Any other symbol at a word's
end goes, minus signs and emoji too, so `-5` is `5`.

These separate words as a space does: `,` `;` `:` `!` `?` `–` `—` `…`, and a run of two or more full
stops or of two or more hyphens. The exception is a comma or colon with a digit, 0 to 9, on each
side, as in `1,000` and `10:30`. Any other mark inside a word stays, so a chain of single hyphens,
such as `goat-eating-nun`, is still one word and one edit.

| Points | For |
|-|-|
| 1 | a word of yours that comes home in someone else's rumor |
| 3, and 1 for each later door | the same, if it's one of your secret words |
| 2 | a right guess |
| 0 | a word of yours that's caught, secret or not |

A word is caught when a `guess` rightly names it and you. Then every copy that you put into that
rumor earns nothing, though it's still credited to you. You find out at that rumor's reveal.

You drop a word if it's in the version handed to you, and isn't in the one that you pass on. So
replacing it counts, but moving it, or removing one of two copies, doesn't. A right `dropped` earns
2 like any right guess, and costs the dropper nothing.

If time runs out on you, your `say`, `fix`, `guess`, `dropped`, `done` and `pass` are refused for the
first 5 seconds of the next round, at no cost. The server can't know which round a line was meant
for, so a line that's more than 5 seconds late still counts in the new round.

Your `say` or second guess ends your turn, so it needs no `done`. If you type `done` or `pass` anyway,
less than 5 seconds later, and a new round has begun, it's refused at no cost. That happens only once,
and not if you've had another `say`, guess, `done` or `pass` accepted since. After 5 seconds, a spare
`done` ends your turn in the new round.

If you pass instead of writing, you get one of 100 ready-made rumors, which come in a random order for
each street. No street gets one twice in its first ten games, whoever comes and goes. After that they
can repeat, and whoever remembers one can see what was planted in it. A street that everyone has left
is gone, so a new one of the same name starts afresh.

`notes` shows your own record of the game: your secret words, the rumor that you started, and the
version handed to you at each door, with your edits marked. It works at any time in a game, costs no
turn, and nobody else hears of it.

`look` shows where things stand: the guesses that you have left, or that you've had your turn, and any
sentence that you said in it. `help` has the rules, and `quit` leaves. If you're cut off during a
game, connect again and type the `rejoin` line that you were given when you joined. Rounds wait for
you for a minute, though never past their deadline. After that, or at once if you `quit`, you're away,
and the others play on.

A street with nobody connected keeps its game, with the clock running, until the last such minute is
over. The server keeps 100 streets like that, and any more go at once. NOTES.md has the finer rules.

## What's proved

The proofs cover the rules of the game, its seats and its clock. The steps around those rules are only
tested: reading a typed line, splitting it into words, making the move that it asks for as the right
player, telling the time, and writing each screen and sending it to the right player. So where a rule
below says what you see, what's proved is what the game hands over to be shown.

Where a rule says that a move is accepted, it assumes that you aren't late, and that a sentence keeps
to the limits on words in NOTES.md.

- **Revisions.** While you have your turn, your revision is accepted exactly when the allowance is
  enough to make it by adding, dropping and replacing words. It's counted by the fewest edits, and if
  several ways tie, by one that keeps the most words. If they still tie, then reading from the left,
  each kept word is as early as it can be in the version handed over, and then in yours.
- **Fixes.** A fix replaces every copy of the word, and nothing else. It's refused only for these
  reasons, in this order: you've said nothing in this round, the word isn't in what you said, you
  didn't give one word to put in, or the result is over the allowance. Saying and then fixing leaves
  the game just as saying the corrected sentence would have. A fix ends no round, and until the reveal
  it changes nothing that anyone else sees.
- **Your sentence.** Nobody else's move changes it, and it goes next door as it stands when the round
  ends. After that, it can't change at all. Passing, guessing and ending a round change no rumor's
  words or credits.
- **Credit.** Every word of a final rumor is credited to exactly one player: the one whose opening
  sentence or edit brought it in. That word is in every version from theirs on. Saying a rumor as you
  heard it takes nobody's word, and only the author can be credited with more words than the allowance.
- **Rounds.** A game has four to ten players. It goes through the writing, each door, the guesses on
  each rumor and then each reveal, and skips or repeats none. No player can restart it or cut it short,
  though it can be lost once nobody is connected. Each rumor stops once at every other player's door,
  and gets exactly one version there. The secret words and the order of the doors last the whole game.
  From the first reveal on, nobody can change a rumor or make a guess.
- **Secrecy.** Until the first reveal, you see only your own sentences and secret words, the versions
  handed to you, and then the versions that came home. Your notes, the state of your turn and the
  answers to your `say`, `fix`, `guess`, `dropped` and `pass` add nothing about other versions, the
  order of the doors, or anyone else's secrets or guesses, even when you're refused. In a round, all
  that another player's move shows you is whether it ended their turn. This doesn't cover how long
  things take, or what you can work out. If you recognize the rumors that come home, your notes can
  tell you the order of the doors.
- **Your turn.** `look` and `rejoin` are given whether your turn is over, what's left of your two
  guesses, and the sentence that you've said in this round, with any fixes. Which lines they leave out
  is only tested.
- **Notes.** They have your secret words from door 1 on, your own rumor once your turn at writing is
  over, and what you were handed and passed on at every door so far. Asking for them is refused only
  in a lobby, changes nothing, and sends nothing to anyone else.
- **Guesses.** A `guess` needs a word that came home. A `dropped` needs one that didn't, but was in a
  sentence that you started, were handed or passed on. With such a word, it's accepted exactly when
  you still have your turn, you haven't guessed about that word in that rumor, and it names neither
  you nor the author. Nobody gets more than two in all at a rumor. Which refusal you get is only
  tested.
- **The reveal.** It has every version, names the player who had the rumor at each door, and judges
  the guesses of both kinds about that rumor and no others. Its scores follow the table above, over
  the rumors revealed so far, and the final scores cover them all. The points and catchers that it
  lists beside each word, the ranking and the winners are only tested.
- **Catches.** A word adds nothing to your score if a `guess` about its rumor names it and you, and
  otherwise adds its full points. You never lose a point by a wrong guess, by one about someone else,
  or by a `dropped`.
- **The deal.** Each `start` draws a new random number to shuffle with. That the secret words, the
  spare rumors and the order of the doors are shuffled with it, that no word is dealt twice, and that a
  street's first ten games repeat no spare rumor, are only tested.
- **Seats.** Your seat goes to another connection only if that connection gives your key. Nobody joins
  during a game, and every seat keeps its name and key until the game ends. A connection that's marked
  to be closed can change nothing more. That every goodbye marks it so, and that keys are random, are
  only tested.
- **Time.** Every round's deadline is the time limit after it began, and nothing that a player does
  puts it off. A round ends sooner only if everyone who isn't away is done. Once the deadline has
  passed, the round ends by the second time that the server checks its clock. That the server keeps
  checking, and that a round does end as soon as everyone is done, are only tested.
- **Late lines.** When time runs out and the game goes on, whoever hadn't finished is late, and nobody
  else is. That lasts 5 seconds, or until the new round ends if that's sooner. A move is refused as too
  late exactly when its player is late, and then changes nothing. That a round which ends early makes
  nobody late, and that being late carries into a new game, are only tested.
- **A spare `done`.** Your sentence or second guess starts the 5 seconds, and only another `say`, guess,
  `done` or `pass` of yours ends them early. In that time, if you have a turn again, one `done` changes
  nothing in the game, and nobody else hears of it. Any other `done` that's accepted ends your turn.
- **Being cut off.** Losing your connection changes nothing in the game, and you aren't counted as away
  for a minute. Until then, no round ends early while you have your turn. That your key lets you back
  in with your turn as you left it is only tested. So are telling `quit` from a lost connection, and
  keeping a game while nobody is connected.

## How the rest is tested

- Generated games are played in two worlds that differ in all that's hidden from one player, who has
  to read the same text in both until the reveal, refusals included.
- Every history, credit, catch, verdict, score and page of notes on the screens of generated games is
  compared with a plain model. Their players make slips and fix them, which the model never hears of.
- Generated moves, pauses, losses of connection and rejoins are compared with a plain model of the
  clock, which says who's late, which `done` is a spare one, who's waited for, which round it is,
  what `look` and `rejoin` say of each turn, and whose key still works.
- The real server runs on a simulated network and clock, with players acting at once. That covers the
  lobby, commands, limits on sizes, time limits, leaving, rejoining, the 100 kept streets and a new
  deal for each game.
- For sentences of up to four words, every way to make each revision is listed, and the best is
  compared with the one that's taken.
- Ten games are dealt on one street, with generated comings and goings, and may repeat no ready-made
  rumor.
- Every capital in Unicode is compared with its small letter, and every assigned character is tried
  for a word or a name that can't be seen.
- Every separator is tried between many kinds of words, and every other character inside one. Every
  mark and symbol is tried at a word's ends, beside a digit and not. Generated text, and every short
  mix of awkward marks, has to be typed back as the same words.
- test/run.stet plays ten of the largest games at once on the built server, and cuts everyone off
  once. Its players fix slips, type spare `done`s, read their notes and make both kinds of guess.

Indexes and arithmetic that aren't proved safe are checked at run time. If such a check fails in a
command, that command is undone and its connection ends.
