// Every town by its number. The named ones come first, and the rest are dug when they're visited.
import ./digger
import ./places { Place, named }

pub const last_number = 999_999

const first_words: [Str] = [
  "Apricot", "Badger", "Copper", "Ember", "Fig", "Hare", "Juniper", "Moth", "Owl", "Quince",
  "Saffron", "Thistle", "Walnut",
]

const second_words: [Str] = ["Hollow", "Vault", "Burrow", "Gate", "Deep", "Cellar", "Stair"]

pub fn has(number: Int) -> Bool { 1 <= number <= last_number }

pub fn after(number: Int) -> Int {
  if has(number + 1) { number + 1 } else { 1 }
}

pub fn is_uncharted(number: Int) -> Bool { number > named.size }

pub fn first_undug(visited: [Int]) -> Int {
  var number = named.size + 1
  while visited.has(number) { number += 1 }
  number
}

pub fn name(number: Int) -> Text {
  if not is_uncharted(number) { return named[number - 1].name }
  "{first_words[number % first_words.size]} {second_words[number % second_words.size]}"
}

pub fn place(number: Int) -> Place {
  if not is_uncharted(number) { return named[number - 1] }
  saying = "This town is on no map, but it can be sealed like any other."
  Place { name: name(number), saying, start: digger.dig(number) }
}

expect name(1) == "Doorstep" and name(18) == "Deep Well" and name(19) == "Juniper Cellar"
expect after(18) == 19 and after(last_number) == 1
