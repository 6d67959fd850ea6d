// The secret words, and the rumors that stand in for players who don't write one.
import random
import ./sentence

pub const secrets_each = 3

// They're odd enough to be noticed, and ordinary enough to fit into some gossip.
const secret_words: List<Text> = sentence_words("""
  accordion alibi alpaca antique apron attic badger bagpipes balcony banjo barefoot bathrobe
  beekeeper bingo blackmail borrowed bribe cactus canoe casserole chandelier cheddar circus clarinet
  compost counterfeit coupon cousin crocodile curfew custard dentist detective disco disguise
  doorbell duchess dumpling eloped enormous eyebrows ferret flamingo fondue forbidden furious gazebo
  ghost glitter gnome goose gravy hammock harpoon haunted hedgehog helicopter hiccups homemade
  hypnotist illegal inflatable inherited invisible jealous jellyfish juggling karaoke kazoo ladder
  lasagna lawnmower lighthouse lobster lottery magician mannequin marmalade meatballs mermaid
  midnight moustache mustard nervous nun octopus opera ostrich pajamas pancakes parachute parrot
  peacock pickle pirate plumber poodle pudding pumpkin raccoon ransom rhubarb robot sabotage sauna
  sausage scarecrow secondhand secretly sleepwalking slippers soggy spy submarine suspicious tango
  tattoo teapot tiny trampoline treasure trombone tuba turnip tuxedo twin ukulele umbrella unicycle
  vampire velvet ventriloquist volcano waffles walrus wheelbarrow wig wizard yacht yodeling
  """)

const spare_rumors: List<Text> = [
  "the mayor keeps a goat in the town hall basement",
  "somebody saw the baker burying a suitcase behind the school",
  "the new neighbors only ever water their garden at night",
  "our postman has been reading the postcards out loud to his cat",
  "the vicar won the flower show with roses from the supermarket",
  "there is a tunnel between the library and the pub",
  "the couple at number nine are not really from Portugal",
  "the barber sold his car to pay for a golden bathtub",
  "a famous actor is hiding in the flat above the bakery",
  "the doctor lost her best hat in a game of cards",
]

fn sentence_words(text: Str) -> List<Text> { text.words().map(word => sentence.spoken(word)) }

// Returns each player's secret words. No word is dealt twice.
pub fn deal_secrets(player_count: Size, edit rng: random.Rng) -> List<List<Text>> {
  require player_count * secrets_each <= secret_words.size
  claim result.size == player_count

  drawn = rng.sample(secret_words, player_count * secrets_each)
  List.filled_by(player_count, player => copy drawn[player * secrets_each..][..secrets_each])
}

pub fn deal_spare_rumors(player_count: Size, edit rng: random.Rng) -> List<List<Text>> {
  require player_count <= spare_rumors.size
  claim result.size == player_count

  rng.sample(spare_rumors, player_count).map(text => sentence_words(text))
}

test "a full street gets thirty different secrets and ten different rumors" (seed: Int) {
  var rng = random.new(seed)
  expect Set.of(deal_secrets(10, edit rng).flat_map(hand => copy hand)).size == 30
  expect Set.of(deal_spare_rumors(10, edit rng)).size == 10
}

expect Set.of(secret_words).size == secret_words.size

test "what's dealt can be typed back as it's shown" {
  for word in secret_words { expect sentence.parse(word) == [word] }
  for words in spare_rumors.map(text => sentence_words(text)) {
    expect sentence.parse(words.join(" ")) == words
  }
}
