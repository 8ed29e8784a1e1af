// Every town by its id. A plain town's id is its number, and the river towns' ids come far above
// those, so that one save holds both. Of each kind, the named towns come first, and the rest are
// dug when they're visited.
import ./digger
import ./places { Place, named, named_river }
import ./river_digger

pub const last_number = 999_999

// Saves have these ids in them, so this can never change.
const river_base = 1_000_000_000

const first_words: [Str] = [
  "Apricot", "Badger", "Copper", "Ember", "Fig", "Hare", "Juniper", "Moth", "Owl", "Quince",
  "Saffron", "Thistle", "Walnut",
]

const second_words: [Str] = ["Hollow", "Vault", "Burrow", "Gate", "Deep", "Cellar", "Stair"]
const river_words: [Str] = ["Ford", "Wharf", "Pool", "Sluice", "Reach", "Landing", "Lock"]

pub fn river(number: Int) -> Int { river_base + number }

pub fn is_river(town: Int) -> Bool { town > river_base }

fn number_of(town: Int) -> Int {
  if is_river(town) { town - river_base } else { town }
}

pub fn has(town: Int) -> Bool { 1 <= number_of(town) <= last_number }

pub fn label(town: Int) -> Text {
  if is_river(town) { "R{number_of(town)}" } else { "{town}" }
}

// The town that a link names, as in "7", "r7" or "R7".
pub fn linked(text: Str) -> Int? {
  claim if result is some(town) { has(town) }

  digits = text.strip_prefix("r") else text.strip_prefix("R")
  number = try if digits is some(it) { it.parse_digits(10) } else { text.to_int() }
  if not (1 <= number <= last_number) { return none }
  if digits is none { number } else { river(number) }
}

pub fn after(town: Int) -> Int {
  claim has(result)

  if town == named.size { return river(1) }
  if has(town + 1) { town + 1 } else { 1 }
}

// Returns none for a town that has to be dug.
pub fn charted(town: Int) -> read Place? {
  if is_river(town) { named_river.get(number_of(town) - 1) } else { named.get(town - 1) }
}

// The first town from this one on that has to be dug, and hasn't been visited.
pub fn first_undug(from: Int, visited: [Int]) -> Int {
  var town = from
  while charted(town) is not none or visited.has(town) { town += 1 }
  town
}

pub fn name(town: Int) -> Text {
  if charted(town) is some(known) { return known.name }
  (number, endings) = (number_of(town), if is_river(town) { river_words } else { second_words })
  "{first_words[number % first_words.size]} {endings[number % endings.size]}"
}

pub fn place(town: Int) -> Place {
  if charted(town) is some(known) { return known }
  saying = "This town is on no map, but it can be sealed like any other."
  start = if is_river(town) { river_digger.dig(number_of(town)) } else { digger.dig(town) }
  Place { name: name(town), saying, start }
}
