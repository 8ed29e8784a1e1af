import ./samples { checksum_of }
import ./survey
import ./town { Town }

// This is the first seed that gets the spare town.
const unlucky_seed = 44

test "a river town that's dug has eight stones and a rope, and takes at least 20 turns" {
  set_time_limit(3m)
  seed = each(7, 8, 9, 10, 11, 12, 13, 14, 15, 16, unlucky_seed, 256, 65_536, 500_001, 999_999)
  start = dig(seed)
  town = Town.of(start) else panic("it makes no town")
  expect start.stones.size == 8 and start.stones.count(stone => stone.rope is not none) == 2
  expect town.fewest_turns() >= 20
  expect (start == spare) == (seed == unlucky_seed)
}

test "every outline has eight stones, which is as many as can be surveyed" {
  for outline in outlines {
    expect outline.bytes.count(mark => mark == '#') == 8 and survey.most_stones >= 8
  }
}

// Links and saved turns refer to a town by its number, so a change to the digger would spoil them.
test "a number always gives the same river town" {
  picture = """
    .....o...
    .┬.┌.┘o..
    .o....↘..
    ...┌.└.╶.
    .........
    ...─.├...
    ...o.o...
    """

  expect dig(7) == sketch.board(picture)
}

test "the first hundred river towns that are dug haven't changed" {
  set_time_limit(3m)
  expect checksum_of(List.filled_by(100, i => dig(7 + i))) == 762_850_543
}
