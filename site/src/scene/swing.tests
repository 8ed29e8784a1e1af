import ../rules/sketch

test "a stone comes to rest within a second" {
  swing = Swing { stone: 0, angle: each(-360.0, -90.0, 0.0, 180.0), speed: each(0.0, 150.0) }
  expect swing.later(1000) is none
}

test "a free stone swings as far as it's pushed, and a blocked one only rattles" {
  board = sketch.board("\n.─.╷")
  expect angle_of(1, Swing { stone: 1, angle: -70.0 }, board) == -70.0
  expect angle_of(0, Swing { stone: 1, angle: -70.0 }, board) == 0.0
  expect angle_of(0, Swing { stone: 0, angle: -70.0 }, board) == -2.0
}

test "a roped stone's partner swings with it, and only rattles if either is blocked" {
  (rope, sign) = each(("↘", 1.0), ("⤡", -1.0))
  free = sketch.board("\n.─.┐\n..{rope}\n...┴")
  blocked = sketch.board("\n.─.╴\n..{rope}\n...┴")
  swing = Swing { stone: 0, angle: -70.0 }
  expect [0, 1, 2].map(stone => angle_of(stone, swing, free)) == [-70.0, 0.0, -70.0 * sign]
  expect [0, 1, 2].map(stone => angle_of(stone, swing, blocked)) == [-2.0, 0.0, -2.0 * sign]
}
