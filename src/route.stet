// The order of the doors. The players stand in a shuffled ring, and at each door every rumor moves
// one place along it. Players are numbered in the order they joined, and a rumor by its author.
import random

// `places` says where each player is in `ring`.
pub type Route { ring: List<Size>, places: List<Size> }
  claim @places.size == @ring.size
  claim every player, place in @places { place < @ring.size and @ring[place] == player }
  claim every place, player in @ring { player < @places.size and @places[player] == place }

pub fn Route.new(player_count: Size, edit rng: random.Rng) -> Route {
  claim result.size() == player_count

  in_order: List<Size> = List.filled_by(player_count, player => Size(player))
  var route = Route { ring: in_order, places: in_order }
  for place in 1..player_count { route.swap(place, rng.below(place + 1)) }

  route
}

fn Route.swap(edit self, a: Size, b: Size) {
  require a < @size() and b < @size()
  claim @size() == (old self).size()

  @ring.swap(a, b)
  @places[@ring[a]] = a
  @places[@ring[b]] = b
}

pub fn Route.size(self) -> Size { @ring.size }

// Who has this author's rumor at this door.
pub fn Route.teller(self, author: Size, door: Size) -> Size {
  require author < @size() and door < @size()
  claim result < @size()
  claim (result == author) == (door == 0)

  place = @places[author] + door
  @ring[if place < @size() { place } else { place - @size() }]
}

// Whose rumor this player has at this door.
pub fn Route.author_at(self, player: Size, door: Size) -> Size {
  require player < @size() and door < @size()
  claim result < @size()

  // Each player has exactly one rumor at a time.
  claim every author in 0..@size() { (@teller(author, door) == player) == (author == result) }

  place = @places[player] - door
  @ring[if place >= 0 { place } else { place + @size() }]
}

// A rumor has as many doors as there are players, so this means that it visits each of them once.
pub proof fn no_door_is_visited_twice(route: Route, author: Size, early: Size, late: Size) {
  require author < route.size(), early < late < route.size()
  claim route.teller(author, early) != route.teller(author, late)
}

test "every order of the doors comes up" {
  var rng = random.new(1), orders = Set<List<Size>>()
  for _ in 0..100 {
    route = Route.new(4, edit rng)
    orders.add(List.filled_by(4, door => route.teller(0, door)))
  }

  expect orders.size == 6
}
