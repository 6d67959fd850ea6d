// The answers that scenes expect. They're written out here, and not taken from `screens`, so that a
// slip there fails a test.

pub const no_game = "! The game hasn't started. Type start when everyone's here.\n"
pub const had_your_turn = "! You've had your turn. Type look to see who we're waiting for.\n"
pub const too_late = "! Time ran out on the last round. Read this one, and try again in a moment.\n"

pub const round_had_ended =
  "! That round had ended. Type done again to end your turn in this one.\n"

pub const no_words = "! A rumor needs at least one word.\n"
pub const no_such_planter = "! Nobody here has that name. Type: guess WORD NAME\n"
pub const nothing_to_guess = "! There's no rumor to guess about just now.\n"
pub const no_such_word = "! That word isn't in the rumor. Type: guess WORD NAME\n"
pub const not_in_notes = "! That word isn't in your notes. Type notes to see them.\n"
pub const nothing_said = "! You haven't said anything in this round.\n"
pub const word_not_said = "! That word isn't in what you said.\n"
pub const not_one_word = "! Give one word to put in its place.\n"
pub const no_door = "! That key opens no door there. Goodbye.\n"

pub const ann_is_cut_off = "Ann is cut off. We'll wait a minute for them.\n"
pub const ann_is_away = "Ann is away. We'll play on without them.\n"
pub const notes_heading = "\n=== Your notes ===\n"
