// The text that players read. Each screen ends with a newline.

pub const welcome = """
  HEARD IT NEXT DOOR
  Pass the rumor on, but bend it a little. A game for 4 to 10 neighbors.
  Agree on a street name with your friends, and type: join STREET YOURNAME
  Type help for the rules.

  """

pub const help = """
  Commands
    join STREET NAME   move into a street, which is built if it's new
    look               see where things stand
    help               see this page
    quit               leave

  """

pub fn lobby(street: Str, names: [Text]) -> Text { "On {street}: {names.join(", ")}.\n" }
