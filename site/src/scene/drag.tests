test "a drag of any length ends on the nearest notch, and counts the shorter way round" {
  for degrees in -800..=800 {
    ways = notches(F64(degrees))
    turned = ways.sum(way => if way == :clockwise { 90 } else { -90 })
    missed = (degrees - turned + 180).floor_mod(360) - 180
    expect ways.size <= 2

    // A short flick is rounded up to the first notch.
    expect missed.abs() <= 45 or (ways.size == 1 and missed.abs() <= 65 and missed * turned < 0)
  }
}

test "a drag is counted against the way that it went only if that saves turns" {
  for degrees in -800..=800 {
    ways = notches(F64(degrees))
    forward = ways.sum(way => if (way == :clockwise) == (degrees > 0) { 1 } else { -1 })
    expect forward >= 0 or ways.size < forward.floor_mod(4)
  }
}

test "a stone that's let go rolls to its notch without spinning round" {
  for degrees in -800..=800 {
    turned = notches(F64(degrees)).sum(way => way.sign * notch_degrees)
    expect (unwound(F64(degrees)) - turned).abs() < notch_degrees
  }
}
