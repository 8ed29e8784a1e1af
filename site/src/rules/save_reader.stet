// Reads a save's text as Progress, whole or entry by entry. An entry is the last town, or one
// town's game, put-aside game or lamps.
import json { Json, RawJson }
import ./atlas
import ./progress { Progress }

// A save that's been split up, but whose parts haven't been read.
data Parts { town: RawJson?, attempts: RawJson?, lamps: RawJson?, put_aside: RawJson? }
Parts is Json

// Returns none if any entry is damaged, as one is that names no town or has a stray name.
pub fn read_whole(text: Str) -> Progress? {
  // A text with a name that the page never writes, at any depth, has no strict meaning.
  claim if result is some(saved) { json.means_strictly(json.unmarked(text), saved) }

  saved = try read_strictly<Progress>(text)
  if names_only_towns(saved) { saved } else { none }
}

fn read_strictly<T: Json + Owned>(text: Str) -> T? {
  json.decode_strict<T>(text) catch _ { none }
}

fn names_only_towns(saved: Progress) -> Bool {
  atlas.has(saved.town)
    and saved.attempts.all((town, _) => atlas.has(town))
    and saved.lamps.all((town, _) => atlas.has(town))
    and saved.put_aside.all((town, _) => atlas.has(town))
}

// Adds the save's good entries to what's known already, and leaves out just the damaged ones.
pub fn salvage(text: Str, take known: Progress) -> Progress {
  parts = json.try_decode<Parts>(text) else return known
  if read_part<Int>(parts.town) is some(town) and atlas.has(town) { known.town = town }
  add_readable(edit known.attempts, entries_of(parts.attempts))
  add_readable(edit known.lamps, entries_of(parts.lamps))
  add_readable(edit known.put_aside, entries_of(parts.put_aside))
  known
}

fn read_part<T: Json + Owned>(part: RawJson?) -> T? { json.try_decode<T>((try part).text()) }

fn entries_of(part: RawJson?) -> List<Text> {
  (read_part<List<RawJson>>(part) else []).map(entry => Text(entry.text()))
}

fn add_readable<T: Json + Copy + Owned + Equal>(edit known: Map<Int, T>, entries: [Text]) {
  // Whatever the other entries hold, a town that has a good one isn't left out.
  claim every entry in entries {
    if read_strictly<(Int, T)>(entry) is some((town, _)) and atlas.has(town) {
      known.get(town) is some(value)
        and any own in entries { read_strictly<(Int, T)>(own) == some((town, value)) }
    }
  }

  for entry in entries {
    (town, value) = read_strictly<(Int, T)>(entry) else continue
    if atlas.has(town) { known[town] = value }
  }
}

spec fn is_town(id: Int) -> Bool {
  1 <= id <= atlas.last_number or atlas.river(1) <= id <= atlas.river(atlas.last_number)
}

// A save that the page wrote is never taken for a damaged one.
pub proof fn good_save_is_whole(saved: Progress) {
  require is_town(saved.town)
  require every town: Int {
    if saved.attempts.has(town) or saved.lamps.has(town) or saved.put_aside.has(town) {
      is_town(town)
    }
  }

  claim read_whole(json.encode(saved)) == saved
}
