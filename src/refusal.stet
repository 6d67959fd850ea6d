// Why a command wasn't carried out. What the player is told is in screens/refusals.stet.

pub type Refusal =
  | bad_name
  | name_taken
  | street_full
  | already_joined
  | not_joined
  | too_few_players
  | game_under_way
  | no_game
  | already_done
  | too_late
  | nothing_to_guess
  | no_such_planter
  | no_such_dropper
  | no_such_word
  | word_came_home
  | not_in_notes
  | not_a_suspect
  | guessed_already
  | nothing_to_say
  | nothing_said
  | word_not_said
  | not_one_word
