// What a player is told when a line or a connection is refused.
part of screens

// Every refusal is marked in this way, and nothing else is.
fn complaint(message: Str) -> Text { "! {message}\n" }

pub const not_utf8: Text = complaint("That line isn't UTF-8.")
pub const not_a_command: Text = complaint("I didn't catch that. Type help for the commands.")

pub fn refused(reason: Refusal) -> Text { complaint(refusal_message(reason)) }

table refusal_message(reason: Refusal) -> Str {
  :bad_name         => "A name is 1 to 20 letters, digits, hyphens or underscores."
  :name_taken       => "Someone on that street has that name already."
  :street_full      => "That street is full. It has room for ten."
  :already_joined   => "You're on a street already."
  :not_joined       => "First type: join STREET YOURNAME"
  :too_few_players  => "A game takes at least four players."
  :game_under_way   => "A game is under way on that street. Wait for it to end."
  :no_game          => "The game hasn't started. Type start when everyone's here."
  :already_done     => "You've had your turn. Type look to see who we're waiting for."
  :too_late         => "Time ran out on the last round. Read this one, and try again in a moment."
  :nothing_to_guess => "There's no rumor to guess about just now."
  :no_such_planter  => "Nobody here has that name. Type: guess WORD NAME"
  :no_such_dropper  => "Nobody here has that name. Type: dropped WORD NAME"
  :no_such_word     => "That word isn't in the rumor. Type: guess WORD NAME"
  :word_came_home   => "That word came home. Type: guess WORD NAME"
  :not_in_notes     => "That word isn't in your notes. Type notes to see them."
  :not_a_suspect    => "Name someone other than yourself and the rumor's author."
  :guessed_already  => "You've guessed about that word already."
  :nothing_to_say   => "There's no rumor at your door just now."
  :nothing_said     => "You haven't said anything in this round."
  :word_not_said    => "That word isn't in what you said."
  :not_one_word     => "Give one word to put in its place."
}

pub fn bad_sentence(error: SentenceError) -> Text { complaint(sentence_message(error)) }

table sentence_message(error: SentenceError) -> Str {
  :no_words       => "A rumor needs at least one word."
  :too_many_words => "A rumor can have at most 60 words."
  :word_too_long  => "One of those words is too long."
  :unprintable    => "That has a character that can't be shown. Type it without the arrow keys."
}

pub fn too_many_edits(steps: [Step], allowance: Size) -> Text {
  complaint("That's {edit_count(steps)} edits, and you may make {allowance}: {marked_up(steps)}")
}

pub const round_had_ended: Text =
  complaint("That round had ended. Type done again to end your turn in this one.")

// Each of these ends the connection.
pub const wrong_key: Text = complaint("That key opens no door there. Goodbye.")
pub const server_full: Text = complaint("The server is full. Try again later.")
pub const quiet_too_long: Text = complaint("You've been quiet for too long. Goodbye.")
pub const shutting_down: Text = complaint("The server is shutting down. Goodbye.")
pub const line_too_long: Text = complaint("That line is too long. Goodbye.")
