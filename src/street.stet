// One table of players: who lives on the street, and what each of them is told. This file has the
// state, and the rules that all of its methods keep. The methods are in its parts.
part street/seats, street/rounds, street/moves, street/spare_done, street/mail

import codec
import random
import sha256
import ./deck { ReadyMades }
import ./game { Game, max_players, rounds_before }
import ./names { is_name, name_key }
import ./refusal { Refusal }
import ./scoring { Deed }
import ./screens
import ./sentence

// The rules that whoever runs the server can choose.
pub data HouseRules { allowance: Size, round_time: Duration }

// Identifies a connection.
pub type ClientId = distinct Int

// During a game, a resident's position in `residents` is their number as a player.
pub type Street {
  name: Text,
  rules: HouseRules,
  residents: List<Resident> = [],
  ready_mades: ReadyMades = ReadyMades.new(),
  game: Game? = none,
  alarm: Alarm? = none,
  mail: List<Letter> = [],
}
  // Only `join` makes a seat, and only `rejoin` gives one to another connection.
  claim every method except [join, rejoin] {
    every resident in @residents {
      any was in old @residents {
        is_same_seat(resident, was)
          and (resident.client() == was.client() or resident.client() is none)
      }
    }
  }

  // Nobody who's connected loses their seat through somebody else's command.
  claim every method except [leave, cut_off, rejoin, mark_away] {
    every was in old @residents { was.client() is none or @still_seats(was) }
  }

  // While a game goes on, each seat keeps its number as a player.
  claim every method {
    if old @game is not none and @game is not none {
      @residents.size == old @residents.size and every player, resident in @residents {
        is_same_seat(resident, (old @residents)[player])
      }
    }
  }

  // While a game goes on, only these four change who's waited for, and each of them says how.
  claim every pub method except [leave, cut_off, rejoin, give_up_on_overdue] {
    if old @game is not none and @game is not none {
      every player, resident in @residents {
        resident.presence == (old @residents)[player].presence
      }
    }
  }

  // Only the end of a round changes who's late. Rejoining doesn't.
  claim every pub method {
    if old @game is some(was) and @game?.round == was.round {
      every player, resident in @residents {
        resident.late_until == (old @residents)[player].late_until
      }
    }
  }

  // Only a move starts or ends the wait for a spare `done`. A fix, a rejoin or a new round doesn't.
  claim every method except [say, guess, pass] {
    if old @game is not none and @game is not none {
      every player, resident in @residents {
        resident.spare_done_until == (old @residents)[player].spare_done_until
      }
    }
  }

  // A game moves on by one round at a time, and isn't dropped before its last reveal.
  claim every method except [end_game] {
    if old @game is some(was) {
      round = @game?.round else :over
      0 <= rounds_before(round, was.size()) - rounds_before(was.round, was.size()) <= 1
    }
  }

  // A game always has a clock running, which `begin_round` starts.
  claim every method except [begin_round] {
    if (old self).is_timed() { @is_timed() }
  }

  // Nothing that a player does puts off the end of a round.
  claim every pub method {
    if @game?.round == (old @game)?.round { @deadline() == (old self).deadline() }
  }

  // Only the clock ends a round while a player who isn't away still has their turn.
  claim every pub method except [check_alarm] {
    before Street.end_round(street) { street.has_heard_from_everyone() }
  }

  // Each new round gets the whole time limit.
  claim every pub method {
    if @game is some(playing)
        and playing.round != (old @game)?.round
        and @rules.round_time >= warning_time {
      last Clock.monotonic returned now and @deadline() == now + @rules.round_time
    }
  }

pub fn Street.new(name: Str, rules: HouseRules) -> Street {
  claim if succeeds { result.is_timed() }

  if not is_name(name) { fail Refusal.bad_name }
  Street { name, rules }
}

spec fn is_same_seat(a: Resident, b: Resident) -> Bool { a.name == b.name and a.key == b.key }

spec fn Street.still_seats(self, was: Resident) -> Bool {
  any resident in @residents {
    is_same_seat(resident, was) and resident.client() == was.client()
  }
}

spec fn Street.is_timed(self) -> Bool { (@game is none) == (@alarm is none) }

// When the clock will end the round.
spec fn Street.deadline(self) -> MonotonicTime? {
  match try @alarm {
    :warn(at) => at + warning_time
    :end_round(at) => at
  }
}

spec fn Street.has_heard_from_everyone(self) -> Bool {
  @game is some(playing) and every player, resident in @residents {
    resident.presence is :away or playing.is_done.get(player) == true
  }
}
