import ./atlas
import ./samples { checksum_of }
import ./sketch
import ./survey
import ./town { Town }

test "a town that's dug can be sealed, but not quickly" {
  set_time_limit(2m)
  start = dig(each(19..27))
  town = Town.of(start) else panic("it can't be sealed")
  expect town.fewest_turns() >= least_turns
  expect start.stones.sum(stone => stone.tunnels.list().size) == drafts.tunnel_count
}

test "every outline is small enough to survey" {
  for outline in outlines {
    expect outline.bytes.count(mark => mark == '#') <= survey.most_stones
  }
}

// Links and saved turns refer to a town by its number, so a change to the digger would spoil them.
test "a number always gives the same town" {
  picture = """
    .........
    ..o─.╵...
    .........
    o┌.└.└.│o
    .o...o...
    """

  expect dig(19) == sketch.board(picture)
}

test "the first hundred plain towns that are dug haven't changed" {
  set_time_limit(3m)
  expect checksum_of(List.filled_by(100, i => dig(19 + i))) == 555_481_951
}

test "the far end of the atlas can be dug and sealed too" {
  set_time_limit(2m)
  expect atlas.place(each(256, 65_536, 500_001, atlas.last_number)).town().fewest_turns() >= 12
}
