// Why a command wasn't carried out, and what the player is told.

pub table Refusal  | message: Str {
  bad_name         | "A name is 1 to 20 letters, digits, hyphens or underscores."
  name_taken       | "Someone on that street has that name already."
  street_full      | "That street is full. It has room for ten."
  already_joined   | "You're on a street already."
  not_joined       | "First type: join STREET YOURNAME"
  too_few_players  | "A game takes at least four players."
  game_under_way   | "A game is under way on that street. Wait for it to end."
  no_game          | "The game hasn't started. Type start when everyone's here."
  already_done     | "You've had your turn. Type look to see who we're waiting for."
  too_late         | "Time ran out on the last round. Read this one, and try again in a moment."
  nothing_to_guess | "There's no rumor to guess about just now."
  no_such_planter  | "Nobody here has that name. Type: guess WORD NAME"
  no_such_dropper  | "Nobody here has that name. Type: dropped WORD NAME"
  no_such_word     | "That word isn't in the rumor. Type: guess WORD NAME"
  word_came_home   | "That word came home. Type: guess WORD NAME"
  not_in_notes     | "That word isn't in your notes. Type notes to see them."
  not_a_suspect    | "Name someone other than yourself and the rumor's author."
  guessed_already  | "You've guessed about that word already."
  nothing_to_say   | "There's no rumor at your door just now."
  nothing_said     | "You haven't said anything in this round."
  word_not_said    | "That word isn't in what you said."
  not_one_word     | "Give one word to put in its place."
}
