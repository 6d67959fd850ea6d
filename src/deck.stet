// The secret words, and the rumors that stand in for players who don't write one.
import random
import ./sentence

pub const secrets_each = 3

// They're odd enough to be noticed, and ordinary enough to fit into some gossip.
const secret_words: List<Text> = sentence_words("""
  accordion alibi alpaca antique apron attic badger bagpipes balcony banjo barefoot bathrobe
  beekeeper bingo blackmail borrowed bribe cactus canoe casserole chandelier cheddar circus clarinet
  compost counterfeit coupon cousin crocodile curfew custard dentist detective disco disguise
  doorbell duchess dumpling eloped enormous eyebrows ferret flamingo fondue forbidden furious gazebo
  ghost glitter gnome goose gravy hammock harpoon haunted hedgehog helicopter hiccups homemade
  hypnotist illegal inflatable inherited invisible jealous jellyfish juggling karaoke kazoo ladder
  lasagna lawnmower lighthouse lobster lottery magician mannequin marmalade meatballs mermaid
  midnight moustache mustard nervous nun octopus opera ostrich pajamas pancakes parachute parrot
  peacock pickle pirate plumber poodle pudding pumpkin raccoon ransom rhubarb robot sabotage sauna
  sausage scarecrow secondhand secretly sleepwalking slippers soggy spy submarine suspicious tango
  tattoo teapot tiny trampoline treasure trombone tuba turnip tuxedo twin ukulele umbrella unicycle
  vampire velvet ventriloquist volcano waffles walrus wheelbarrow wig wizard yacht yodeling
  """)

// There are enough for ten games of ten players.
const ready_made_rumors: List<Text> = [
  "the mayor keeps a goat in the town hall basement",
  "somebody saw the baker burying a suitcase behind the school",
  "the new neighbors only ever water their garden at night",
  "our postman has been reading the postcards out loud to his cat",
  "the vicar won the flower show with roses from the supermarket",
  "there is a tunnel between the library and the pub",
  "the couple at number nine are not really from Portugal",
  "the barber sold his car to pay for a golden bathtub",
  "a famous actor is hiding in the flat above the bakery",
  "the doctor lost her best hat in a game of cards",
  "the librarian tears the last page out of every mystery novel",
  "our butcher has been a strict vegetarian for eleven years",
  "the headmaster still takes his washing home to his mother",
  "a man in a green coat measures the duck pond every Tuesday",
  "the florist sends herself a dozen tulips from an imaginary admirer",
  "two of the bell ringers have not spoken since the royal wedding",
  "the milkman owns a castle somewhere on the coast of Scotland",
  "somebody keeps moving the bus stop a little further down the road",
  "the driving instructor has never actually passed a driving test",
  "old Mrs Finch hides her savings inside a frozen turkey",
  "the landlord waters down the cider whenever the rugby team visits",
  "our window cleaner is writing a book about what he has seen",
  "the statue in the square was facing the other way last week",
  "a police officer was found asleep in the mattress shop on Monday",
  "the choir only pretends to sing while a record plays",
  "the vet is terrified of anything smaller than a rabbit",
  "there are three wedding dresses hanging in the blacksmith's shed",
  "the piano teacher spent last summer touring with a punk band",
  "someone has been leaving warm pies on the undertaker's doorstep",
  "the bank manager keeps his own money under the floorboards",
  "our lifeguard never learned to swim and stands on the bottom",
  "the scouts got lost for two days behind the garden center",
  "that quiet family on the corner breeds racing snails for export",
  "the chemist puts a spoonful of gin in the cough syrup",
  "a film crew has rented the church hall under a false name",
  "the winning marrow at the fair was pumped full of water",
  "the judge cheats at dominoes and everybody lets him win",
  "our newsagent does all the crosswords before he sells the papers",
  "the fire brigade burned down their own kitchen making toast",
  "a lady from the council is living in the cricket pavilion",
  "the tailor sews a love letter into every pair of trousers",
  "somebody paid for a round of drinks with Roman coins",
  "the station master sets the clock back when the train is late",
  "our yoga teacher eats chips in her car after every class",
  "the museum's oldest vase came free with a tank of petrol",
  "the farmer paints his sheep white again before the tourists arrive",
  "a retired admiral signals to someone from his bedroom after dark",
  "the knitting club is really a front for a poker ring",
  "the chef at the hotel gets all his soup out of tins",
  "our paperboy has already bought two houses on this street",
  "the optician drove into the river because she forgot her glasses",
  "there is a swimming pool underneath the old telephone box",
  "the brothers at the garage take turns being the same person",
  "a wealthy widow has left her entire fortune to the swans",
  "the school cook once made breakfast for the king of Norway",
  "somebody heard the organist playing football songs at a funeral",
  "the fishmonger talks to his haddock when the shop is empty",
  "our weather forecaster just rings his aunt and asks about her knee",
  "the lodger upstairs has not taken off his gloves since Easter",
  "a helpful stranger mows every lawn on the crescent before dawn",
  "the darts champion has a magnet hidden behind the board",
  "the woman who runs the launderette collects everybody's odd socks",
  "our local poet copies his best lines from birthday cards",
  "the builders found a second staircase inside the manor's chimney",
  "the history teacher claims to be the rightful queen of France",
  "someone swapped all the labels in the jam competition last year",
  "the ice cream van only stops outside one particular house",
  "a taxi waits behind the chapel every Friday with its lights off",
  "the caretaker has been keeping chickens on the roof of the gym",
  "our marathon hero took the bus for the middle ten miles",
  "the jeweler has proposed to four people with the same ring",
  "the fortune teller was completely surprised by her own birthday party",
  "there is a brand new tractor at the bottom of the quarry",
  "the grocer polishes each apple on his sleeve and doubles the price",
  "a very tall man climbed out of the bridesmaid's window on Sunday",
  "the book club has not opened a single book since March",
  "our electrician lights his whole cottage with nothing but candles",
  "the colonel bought his medals at a jumble sale in Leeds",
  "somebody is teaching the crows to steal sandwiches from the golfers",
  "the nurse and the traffic warden were seen holding hands in Paris",
  "the painter next door lets her toddler do all the portraits",
  "a crate of champagne arrives at the monastery twice a week",
  "the treasurer spent the roof fund on a lame racehorse",
  "our best gardener has a lawn made entirely of green carpet",
  "the cobbler makes every left shoe slightly too tight on purpose",
  "the night watchman pays his grandmother to do the rounds",
  "someone dug up the time capsule and ate the biscuits",
  "the drama society buried a real skeleton after their last play",
  "that little brown dog has a different name in five different homes",
  "the ferry captain gets seasick just from running a bath",
  "an heiress is working at the car wash to win a bet",
  "the quiz team gets its answers through a hearing aid",
  "our estate agent accidentally sold her own house last autumn",
  "the wishing well is emptied every night by the parish clerk",
  "the hairdresser is stuffing a sofa with her customers' curls",
  "nobody has ever seen the professor and his wife in one room",
  "the tea shop has been serving the same fruit cake since June",
  "a swarm of bees chased the bishop right through the wedding tent",
  "the carpenter is building a rocket behind his runner beans",
  "our Father Christmas was arrested for speeding in full costume",
]

fn sentence_words(text: Str) -> List<Text> { text.words().map(word => sentence.spoken(word)) }

// Returns each player's secret words. No word is dealt twice.
pub fn deal_secrets(player_count: Size, edit rng: random.Rng) -> List<List<Text>> {
  require player_count * secrets_each <= secret_words.size
  claim result.size == player_count

  drawn = rng.sample(secret_words, player_count * secrets_each)
  List.filled_by(player_count, player => copy drawn[player * secrets_each..][..secrets_each])
}

// The ready-made rumors that one street has yet to be dealt, by their places in
// `ready_made_rumors`.
pub type ReadyMades { left: List<Size> = [] }

pub fn ReadyMades.new() -> ReadyMades { ReadyMades {} }

// Draws a rumor for each player. When too few are left, it starts again from all of them.
pub fn ReadyMades.deal(edit self, player_count: Size, edit rng: random.Rng) -> List<List<Text>> {
  require player_count <= ready_made_rumors.size
  claim result.size == player_count

  if @left.size < player_count {
    @left = List.filled_by(ready_made_rumors.size, at => Size(at))
  }

  drawn = rng.sample(@left, player_count)
  @left.retain(at => not drawn.has(at))
  drawn.map(at => sentence_words(ready_made_rumors[at]))
}

test "a full street gets thirty different secrets and ten different rumors" (seed: Int) {
  var rng = random.new(seed)
  expect Set.of(deal_secrets(10, edit rng).flat_map(hand => copy hand)).size == 30
  expect Set.of(ReadyMades.new().deal(10, edit rng)).size == 10
}

test "a game's rumors still differ from each other once the ready-made ones have run out" {
  var rng = random.new(1), ready_mades = ReadyMades.new()
  player_count = each(4..=10)
  for _ in 0..60 {
    expect Set.of(ready_mades.deal(player_count, edit rng)).size == player_count
  }
}

test "each ready-made rumor has about ten words, none of them secret, and is unlike the others" {
  rumors = ready_made_rumors.map(text => sentence_words(text))
  for at, words in rumors {
    expect 8 <= words.size <= 13 and not words.any(word => secret_words.has(word))
    for other in rumors[..at] { expect words.count(word => not other.has(word)) >= 5 }
  }
}

expect Set.of(secret_words).size == secret_words.size

test "what's dealt can be typed back as it's shown" {
  for word in secret_words { expect sentence.parse(word) == [word] }
  for words in ready_made_rumors.map(text => sentence_words(text)) {
    expect sentence.parse(words.join(" ")) == words
  }
}
