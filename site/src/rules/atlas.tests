test name {
  1         => "Doorstep"
  18        => "Deep Well"
  19        => "Juniper Cellar"
  river(1)  => "Ferry Steps"
  river(6)  => "Great Weir"
  river(19) => "Juniper Landing"
}

test after {
  17             => 18
  18             => river(1)
  19             => 20
  999_999        => 1
  river(6)       => river(7)
  river(18)      => river(19)
  river(999_999) => 1
}

test "a link names a town of either kind, in either case, or else none" {
  expect linked("7") == 7 and linked("007") == 7 and label(7) == "7"
  expect linked("r7") == river(7) and linked("R7") == river(7) and label(river(7)) == "R7"
  expect linked("999999") == 999_999 and linked("r999999") == river(999_999)
  for text in ["", "0", "-1", "1000000", "r", "r0", "r-1", "r+1", "rr1", "r1000000", "7r", "well"] {
    expect linked(text) is none
  }

  expect linked("{river(7)}") is none and linked("r{Int.max_value()}") is none
}

test "each kind of town is dug from its own first gap" {
  visited = [7, 19, river(7), river(9), river(20)]
  expect first_undug(1, visited) == 20
  expect first_undug(river(1), visited) == river(8) and first_undug(river(1), []) == river(7)
}
