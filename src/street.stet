// One table of players: who lives on the street, and what each of them is told.
import ./names { is_name, name_key }
import ./refusal { Refusal }
import ./screens

const max_players = 10

// Identifies a connection.
pub type ClientId = distinct Int

// Text that's on its way to a connection.
pub data Letter { to: ClientId, text: Text }

data Resident { name: Text, client: ClientId }

pub type Street { name: Text, residents: List<Resident> = [], mail: List<Letter> = [] }

pub fn Street.new(name: Str) -> Street {
  if not is_name(name) { fail Refusal.bad_name }
  Street { name }
}

// Returns what the residents have been told since the last call.
pub fn Street.take_mail(edit self) -> List<Letter> { replace(edit @mail, []) }

pub fn Street.is_deserted(self) -> Bool { @residents.is_empty() }

pub fn Street.join(edit self, client: ClientId, name: Str) {
  if not is_name(name) { fail Refusal.bad_name }
  if @resident_named(name) is not none { fail Refusal.name_taken }
  if @residents.size >= max_players { fail Refusal.street_full }
  @residents.push(Resident { name, client })
  @tell_everyone("{name} moves in. {@lobby()}")
}

pub fn Street.leave(edit self, client: ClientId) {
  gone = @residents.remove(@resident_at(client))
  @tell_everyone("{gone.name} moves out. {@lobby()}")
}

pub fn Street.look(edit self, client: ClientId) { @tell(@resident_at(client), @lobby()) }

fn Street.lobby(self) -> Text { screens.lobby(@name, @names()) }

fn Street.names(self) -> List<Text> { @residents.map(resident => resident.name) }

fn Street.resident_named(self, name: Str) -> Size? {
  @residents.find_where(resident => name_key(resident.name) == name_key(name))
}

fn Street.resident_at(self, client: ClientId) -> Size {
  @residents.find_where(resident => resident.client == client)
    else panic("the town sent a client to a street that it isn't on")
}

fn Street.tell(edit self, player: Size, text: Str) {
  @mail.push(Letter { to: @residents[player].client, text })
}

fn Street.tell_everyone(edit self, text: Str) {
  for player in 0..@residents.size { @tell(player, text) }
}
