# Heard It Next Door

Heard It Next Door is a word party game for four to ten friends. Everyone starts a rumor, and the
rumors go from door to door. You bend each one a little as it passes, and try to plant words that
survive the whole street without anyone guessing that they were yours.

This program is the game's server. Players reach it with any line-by-line TCP client, such as `nc`.

## Running the server

    stet build
    tmp/main --listen 127.0.0.1:9000

To let in other machines, listen on `0.0.0.0:9000`. There are two more options:

- `--edits N` sets the allowance, which is how many words a player may change at each door. It can be
  1 to 10, and is 2 by default.
- `--seconds N` sets each round's time limit. It can be 20 to 1800, and is 120 by default.

**Take care if strangers can reach the server.** Nothing is encrypted. Anyone who can connect can
join a lobby, or crowd out the streets that are kept while nobody is connected, and nobody can remove
a player. Nothing is saved when the server stops.

## How to play

Each player connects, as with `nc 127.0.0.1 9000`, and types `join STREET NAME`. Friends who choose
the same street play together, and one server holds many streets. Once everyone has joined, anyone
types `start`, and nobody else can join until the game is over.

The game is played in rounds. Each one ends when everyone is done, or when time is up.

1. **Write.** Start a rumor with `say` and a sentence, or type `pass` for a ready-made one.
2. **Pass it on.** All the rumors go from door to door at once, in a secret order, and you get three
   secret words to slip in. At each door, `say` the whole sentence your way, or `pass`. Each word that
   you add, drop or replace is one edit. Capitals don't count, and nor does punctuation around a word.
3. **Guess.** As each rumor comes home, you get two guesses. `guess soggy Bob` says that Bob put
   "soggy" in, and `dropped goat Cat` says that Cat took "goat" out. Type `done` to stop early.
4. **Read the reveal.** After the guesses on every rumor, the server prints each one's history, its
   credits and the scores. Type `done` for the next. The highest score at the end wins.

| Points | For |
|-|-|
| 1 | a word of yours that comes home in someone else's rumor |
| 3, and 1 for each later door | the same, if it's one of your secret words |
| 2 | a right guess of either kind |
| 0 | a word of yours that's caught by a right `guess`, secret or not |

`look` shows where things stand, `notes` shows what you've heard and said, and `fix` corrects a word
that you mistyped. `help` has the rules, and `quit` leaves.

## An example game

A line that begins with a name and `>` is what that player types, and the others are what they read.
Take it at a human pace, since a `pass` within 5 seconds of your own sentence can be refused once.

Ann joins Elm. Then Bob types `join Elm Bob`, Cat and Dan do likewise, and Ann starts the game.

    Ann> join Elm Ann
    Ann moves in. On Elm: Ann. We need 3 more.
    If you're cut off during a game, connect again and type: rejoin Elm 4da5b272635cde24da04215cb99bdb44
    Bob moves in. On Elm: Ann, Bob. We need 2 more.
    Cat moves in. On Elm: Ann, Bob, Cat. We need 1 more.
    Dan moves in. On Elm: Ann, Bob, Cat, Dan. Type start when everyone's here.
    Ann> start
    Ann starts the game. A round lasts 120 seconds at most.

    === Start a rumor ===
    Make up some gossip. About ten words works well.
    Type: say YOUR SENTENCE. Or, for a ready-made one, type: pass
    Ann> say The mayor keeps a goat.
    You whisper: the mayor keeps a goat
    Waiting for Bob, Cat, Dan.

The other three type `pass`, and get ready-made rumors. When Ann's reaches Bob, he adds two words.

    === Door 1 of 3 ===
    Knock knock. Have you heard?
        the mayor keeps a goat
    Secret words to slip in: peacock, compost, soggy
    You may add, drop or replace 2 words in all.
    Type: say THE WHOLE SENTENCE, your way. Or type: pass
    Bob> say the old mayor keeps a soggy goat
    You whisper: the old mayor keeps a soggy goat

Apart from that, everyone types `pass` at all three doors. Ann's rumor comes home, and she guesses.

    === Ann's rumor comes home (1 of 4) ===
        the old mayor keeps a soggy goat
    Who slipped in which word? You have 2 guesses.
    Neighbors: Bob, Cat, Dan
    A word that's caught by a right guess earns its planter nothing.
    To spend a guess on who took a word out, type: dropped WORD NAME
    To see what you heard and passed on at each door, type: notes
    Type: guess WORD NAME. Or type: done
    Ann> guess soggy Bob
    You suspect Bob of "soggy".

Everyone types `done`, for this rumor and for each of the other three. Then comes the first reveal.

    === The truth about Ann's rumor (1 of 4) ===
      Ann  the mayor keeps a goat
      Bob  the [+old] mayor keeps a [+soggy] goat
      Cat  (passed it on)
      Dan  (passed it on)
    Who gets the credit:
      Ann      the
      Bob  +1  old
      Ann      mayor keeps a
      Bob  +0  soggy  (a secret word, caught by Ann!)
      Ann      goat
    Guesses:
      Ann  +2  rightly suspected Bob of "soggy"
    Scores: Ann 2, Bob 1, Cat 0, Dan 0
    When you've read it, type: done

The shuffle changes the secret words, the ready-made rumors and the order of the doors, and Ann's key
is random too. So in your game, Bob may not get Ann's rumor until door 2 or 3, the history may list
Bob, Cat and Dan in another order, and "soggy" probably won't be a secret word. The scores will be the
same.

## The fine points

NOTES.md has the rules that are finer still.

**Words.** A rumor has up to 60 words. These separate words as a space does: `,` `;` `:` `!` `?` `–`
`—` `…`, and a run of two or more full stops or of two or more hyphens. The exception is a comma or
colon with a digit, 0 to 9, on each side, as in `1,000` and `10:30`. Any other mark inside a word
stays, so `goat-eating-nun` is one word and one edit. At a word's end, a currency sign or `%` stays if
it's directly beside such a digit, so `£500`, `$500` and `500` differ in every command. Any other
symbol there goes, minus signs and emoji too, so `-5` is `5`.

**Fixes.** `fix sogy soggy` puts the second word in place of every copy of the first, in the sentence
that you've said in this round. You stay done, and may fix as often as you like until the round ends,
so the last player to speak gets no chance. A fix is refused for these reasons, in this order: you've
said nothing, the word isn't in what you said, you didn't give one word to put in, or the result is
over the allowance.

**Guesses.** A `guess` needs a word that came home, and a `dropped` needs one that's in your notes and
didn't. You can guess only once about each word of a rumor, and can't name yourself or its author. A
catch takes the points from every copy that its planter put into that rumor, though the word is still
credited to them. You drop a word if it's in the version handed to you, and isn't in the one that you
pass on. So replacing it counts, but moving it, or removing one of two copies, doesn't. A right
`dropped` costs the dropper nothing.

**Notes and `look`.** Your notes have your secret words from door 1 on, your own rumor once you've
written or passed, and the version handed to you at each door so far, with your edits marked. You can
read them at any time in a game, and it costs no turn. `look` shows the guesses that you have left, or
that you've had your turn, and any sentence that you said in it.

**Ready-made rumors.** There are 100, in a random order for each street. After a street's first ten
games they can repeat, and whoever remembers one can see what was planted in it. A street that
everyone has left is gone, so a new one of the same name starts afresh.

**Late lines.** If time runs out on you, your `say`, `fix`, `guess`, `dropped`, `done` and `pass` are
refused for the first 5 seconds of the next round, at no cost. The server can't know which round a
line was meant for, so one that's later than that counts in the new round.

**A spare `done`.** Your `say` or second guess ends your turn, so it needs no `done`. If you type `done`
or `pass` anyway, less than 5 seconds later, and a new round has begun, it's refused at no cost. That
happens only once, and not if you've had another `say`, guess, `done` or `pass` accepted since.

**Being cut off.** If you lose your connection during a game, connect again and type the `rejoin` line
that you were given when you joined. Rounds wait for you for a minute, though never past their
deadline. After that, or at once if you `quit`, you're away, and the others play on. A street with
nobody connected keeps its game, with the clock running, until the last such minute is over. The
server keeps 100 streets like that, and any more go at once.

## What's proved and what's only tested

The rules of the game, its seats and its clock are proved. The steps around them are only tested:
reading a line, splitting it into words, making the move as the right player, telling the time, and
writing each screen and sending it to the right player. So where a rule below says what you see, it's
about what the game hands over to be shown. Where it says that a move is accepted, it assumes that you
aren't late, and that your sentence keeps to the limits on words.

### Proved

- **Revisions.** In your turn, a revision is accepted exactly when its fewest edits fit the allowance.
  Ties are broken as rule 3 of NOTES.md says.
- **Credit.** Every final word is credited to exactly one player, the one whose sentence or edit
  brought it in. Passing a rumor on takes nobody's word.
- **Your sentence.** Nobody else can change it, it goes next door as it stands when the round ends,
  and it can't change after that. A fix is just as if you had said the corrected sentence, and is
  refused only as described above.
- **Rounds.** A game has four to ten players, and skips or repeats no round, though it can be lost once
  nobody is connected. Each rumor gets one version from every other player. From the first reveal on,
  nobody can change a rumor or make a guess.
- **Secrecy.** Until the first reveal, you see only your own sentences and secret words, the versions
  handed to you, and those that came home. Your notes, your turn and the answers to your moves add
  nothing, and another player's move shows only whether it ended their turn. This doesn't cover timing,
  or what you can work out, such as the order of the doors from your notes.
- **Guesses and scores.** In your turn, a guess is accepted exactly when it keeps to the rules above,
  and you get two at most for each rumor. The reveal has every version and who made it, and judges
  every guess. The scores follow the table of points.
- **Notes and `look`.** They're given what's described above.
- **Seats.** Only your key gives your seat to another connection, and nobody joins during a game. Losing
  your connection changes nothing in the game, and you aren't counted as away for a minute. A
  connection that's marked to be closed can change nothing more.
- **Time.** Every round gets the whole time limit, and no player can put off its deadline. It ends
  sooner only if everyone who isn't away is done. Once the deadline has passed, it ends by the second
  time that the server checks its clock.
- **Late lines and a spare `done`.** When time runs out and the game goes on, just those who hadn't
  finished are late, and a move is refused as too late exactly when its player is. One spare `done`
  costs no turn, and any other `done` that's accepted ends it.

### Only tested

- The shuffle is only tested, though each `start` is proved to draw a new random number for it. So it's
  only tested that no secret word is dealt twice, and that ten games repeat no ready-made rumor.
- It's only tested which refusal a guess gets, which lines `look` leaves out, which points and catchers
  the reveal lists beside a word, and who is ranked where and wins.
- It's only tested that the server keeps checking its clock, that a round ends as soon as everyone is
  done, that this makes nobody late, and that being late carries into a new game.
- It's only tested that keys are random, that yours lets you back in to your turn as you left it, that
  `quit` is told from a lost connection, that a game is kept while nobody is connected, and that every
  goodbye marks its connection to be closed.

Indexes and arithmetic that aren't proved safe are checked at run time. If such a check fails in a
command, that command is undone and its connection ends.

### How it's tested

- The scenes in src/scenes run the real server on a simulated network and clock, with players acting
  at once. One of them plays the example above.
- The rigs in src/rigs play generated games. One plays each game in two worlds that differ in all that's
  hidden from a player, who has to read the same text in both. The other two compare the screens with
  plain models of the scores and of the clock.
- The tests beside each module try every revision of short sentences, every capital, mark and symbol in
  Unicode, and ten deals on a street with generated comings and goings.
- test/run.stet plays ten of the largest games at once on the built server.

`stet prove --thorough` checks the proofs, and `stet test --thorough --scripts` runs all of the tests.
