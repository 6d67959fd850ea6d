// The state that all connections share: the streets, and an outbox for each client. A change runs
// on a draft, so if it fails or panics, the state stays as it was.
import clock { random_id }
import random
import shared_state { SharedState, Table, Tx, Visitor }
import tasks
import ./command { Command, StreetCommand }
import ./names { name_key }
import ./refusal { Refusal }
import ./screens
import ./street { ClientId, HouseRules, Street }

// A client that falls further behind than this is disconnected.
const max_outbox_size = 256 << 10

// This many streets may keep their games while nobody is connected to them.
const max_kept_streets = 100
const output_added = tasks.Notify.new()

pub shared port Shared = SharedState<Town>

// What a client has yet to be sent. If `is_last` is set, its connection ends after that.
pub data Outbox { text: Text = "", is_last: Bool = false }

// `address` is the key of the street that the client is on.
data Client { outbox: Outbox = Outbox {}, address: Text? = none }

// All but `max_kept_streets` of the streets have a client on them, so the limit on connections
// limits the streets too.
pub type Town {
  rules: HouseRules,
  streets: Table<Text, Street> = Table(),
  clients: Table<ClientId, Client> = Table(),
  connection_count: Int = 0,
}

fn Town.visit_tables(edit self, edit visitor: Visitor) {
  @streets.visit(edit visitor)
  @clients.visit(edit visitor)
}

pub fn new(rules: HouseRules) -> SharedState<Town> {
  shared_state.new(Town { rules }, Town.visit_tables)
}

pub fn Town.connect(edit self) -> ClientId {
  @connection_count += 1
  client = ClientId(@connection_count)
  @clients.put(client, Client { outbox: Outbox { text: screens.welcome } })
  client
}

pub fn Town.disconnect(edit self, edit tx: Tx, client: ClientId) {
  if @clients.at(client).address is some(address) {
    @change_street(edit tx, address, street => street.cut_off(client, Clock.monotonic()))
  }

  @clients.remove(client)
}

pub fn Town.obey(edit self, edit tx: Tx, client: ClientId, command: Command) {
  // Once a client has been told goodbye, nothing that it sends changes any street or seat.
  claim if (old @clients).at(client).outbox.is_last { identical(self, old self) }

  // Each game is dealt from a seed of its own, which the system draws from all of its range.
  claim before random.new(seed) {
    last random_id(Int.max_value()) returned drawn and seed == drawn
  }

  claim before Street.start(_, _, rng) {
    last random.new(_) returned fresh and identical(rng, fresh)
  }

  // A connection may read one more line before it finds its goodbye in the outbox.
  if @clients.at(client).outbox.is_last { return }
  match command {
    :join(street_name, name) => @join(edit tx, client, street_name, name)
    :rejoin(street_name, key) => @rejoin(edit tx, client, street_name, key)
    :help => @tell(edit tx, client, screens.help)
    :quit => @quit(edit tx, client)
    :on_street(order) => {
      address = @clients.at(client).address else fail Refusal.not_joined
      @change_street(edit tx, address, street => obey_on_street(edit street, client, order))
    }
  }
}

fn obey_on_street(edit street: Street, client: ClientId, order: StreetCommand) {
  now = Clock.monotonic()
  match order {
    :start => {
      var rng = random.new(random_id(Int.max_value()))
      street.start(client, edit rng)
    }
    :say(text) => street.say(client, text, now)
    :fix(wrong, right) => street.fix(client, wrong, right, now)
    :guess(deed, word, name) => street.guess(client, deed, word, name, now)
    :done => street.pass(client, now)
    :look => street.look(client)
    :notes => street.show_notes(client)
  }
}

fn Town.join(edit self, edit tx: Tx, client: ClientId, street_name: Str, name: Str) {
  if @clients.at(client).address is not none { fail Refusal.already_joined }
  address = name_key(street_name)
  if not @streets.has(address) { @streets.put(address, Street.new(street_name, @rules)) }
  @change_street(edit tx, address, street => street.join(client, name))
  @clients.at_to_edit(client).address = address
}

fn Town.rejoin(edit self, edit tx: Tx, client: ClientId, street_name: Str, key: Str) {
  if @clients.at(client).address is not none { fail Refusal.already_joined }
  address = name_key(street_name)
  if not (@streets.get(address) is some(found) and found.has_key(key)) {
    return @dismiss(edit tx, client, screens.wrong_key)
  }

  var displaced: ClientId? = none
  @change_street(edit tx, address, street => { displaced = street.rejoin(client, key) })
  @clients.at_to_edit(client).address = address
  if displaced is some(other) {
    @clients.at_to_edit(other).address = none
    @dismiss(edit tx, other, screens.rejoined_elsewhere)
  }
}

// The client leaves its street before its connection ends, so it isn't taken to be cut off.
fn Town.quit(edit self, edit tx: Tx, client: ClientId) {
  @dismiss(edit tx, client, screens.goodbye)
  if @clients.at_to_edit(client).address.take() is some(address) {
    @change_street(edit tx, address, street => street.leave(client))
  }
}

// Runs the streets' clocks until it's canceled.
pub fn keep_time() {
  while tasks.sleep(1s) is :woke {
    now = Clock.monotonic()
    due = shared_state.read(
      Shared,
      town => town.streets.keys_where(
        (_, street) => street.is_alarm_due(now) or street.is_anyone_overdue(now)
      ),
    )
    for address in due {
      // A panic on one street mustn't end every other street's game.
      tasks.isolated(() => {
        shared_state.change(Shared, (town, tx) => town.enforce_time_limits(edit tx, address, now))
      }) catch why {
        Log.line("a street's clock failed: {why}")
      }
    }
  }
}

// Acts on the round's clock, and then gives up on the players whose minute is over. In that order,
// a round that reaches its deadline at the same moment ends as timed out.
fn Town.enforce_time_limits(edit self, edit tx: Tx, address: Str, now: MonotonicTime) {
  // The street's last resident may have left since it was found to be due.
  if @streets.has(address) {
    @change_street(edit tx, address, street => {
      street.check_alarm(now)
      street.give_up_on_overdue(now)
    })
  }
}

// Every change to a street goes through here, so that its mail is delivered.
fn Town.change_street<E>(edit self, edit tx: Tx, address: Str, change: fn(edit Street) fails E)
    fails E {
  edit changed = @streets.at_to_edit(address)
  change(edit changed)
  mail = changed.take_mail()
  if not @may_keep(@streets.at(address)) { @streets.remove(address) }
  for letter in mail { @tell(edit tx, letter.to, letter.text) }
}

// The count includes this street, so it's the one that goes if there are too many.
fn Town.may_keep(self, street: Street) -> Bool {
  if street.has_connections() { return true }
  not street.is_deserted()
    and @streets.count((_, other) => not other.has_connections()) <= max_kept_streets
}

fn Town.tell(edit self, edit tx: Tx, client: ClientId, text: Str) {
  edit outbox = @clients.at_to_edit(client).outbox
  if outbox.is_last { return }
  outbox.is_last = outbox.text.size + text.size > max_outbox_size
  outbox.text.add(if outbox.is_last { screens.fell_behind } else { text })
  tx.wake_all(output_for(client))
}

// Ends a client's connection, with a last message.
fn Town.dismiss(edit self, edit tx: Tx, client: ClientId, text: Str) {
  @tell(edit tx, client, text)
  @clients.at_to_edit(client).outbox.is_last = true
}

// This is woken when something is added to the client's outbox.
pub fn output_for(client: ClientId) -> tasks.Notify { output_added.derive(Int(client)) }

pub fn Town.has_output(self, client: ClientId) -> Bool { @clients.at(client).outbox.text != "" }

pub fn Town.take_outbox(edit self, client: ClientId) -> Outbox {
  edit outbox = @clients.at_to_edit(client).outbox
  Outbox { text: replace(edit outbox.text, ""), is_last: outbox.is_last }
}
