// Which screen goes to which resident. It waits in the street's mail until the town delivers it.
part of street

// Text that's on its way to a connection.
pub data Letter { to: ClientId, text: Text }

// Returns what the residents have been told since the last call.
pub fn Street.take_mail(edit self) -> List<Letter> { replace(edit @mail, []) }

pub fn Street.look(edit self, client: ClientId) {
  player = @resident_at(client)
  @tell(player, @screen_for(player))
  if @game is not none { @tell(player, @waiting_line()) }
}

// This isn't a move, so a player who's done or late may do it too.
pub fn Street.show_notes(edit self, client: ClientId) {
  claim fails == (old @game is none)

  // It changes nothing, and nobody else hears of it.
  claim identical(self, Street { ..old self, mail: @mail })
  claim (old @mail).is_prefix_of(@mail)
    and every at in old @mail.size..@mail.size { @mail[at].to == client }

  player = @resident_at(client)
  playing = @game else fail Refusal.no_game
  @tell(player, screens.notes(playing.notes(player)))
}

fn Street.screen_for(self, player: Size) -> Text {
  playing = @game else return @lobby()
  screens.round(playing.view(player), playing.turn(player), @names(), playing.allowance)
}

fn Street.waiting_line(self) -> Text {
  screens.waiting_for(@awaited().map(player => @residents[player].name))
}

fn Street.lobby(self) -> Text { screens.lobby(@name, @names()) }

fn Street.names(self) -> List<Text> { @residents.map(resident => resident.name) }

fn Street.tell(edit self, player: Size, text: Str) {
  if @residents[player].client() is some(client) { @mail.push(Letter { to: client, text }) }
}

fn Street.tell_everyone(edit self, text: Str) {
  for player in 0..@residents.size { @tell(player, text) }
}
