// The ropes as the player sees them. The tests that read screenshots need `stet test --scripts`.
import test_tabs { css }
import ../helpers { distance, make_turns, on_face, open_muted, scoops }
import ../pictures { Screenshots, Sight, look_at_stones, open_for_pictures }
import ../rules/atlas { river }
import ../rules/board { Cell }
import ../rules/sides { Side }

with test_tabs, Screenshots = process("../../host/read_screenshot.py")

// Points along a rope's two strands, found from the path that's drawn.
fn strand_points(path: Str) -> List<Point> {
  numbers = path.words().list().filter_map(word => word.to_float())
  ends = [0, 7, 9, 16].map(at => Point { x: numbers[at], y: numbers[at + 1] })
  [(ends[1], ends[2]), (ends[3], ends[0])].flat_map(((from, to)) => {
    List.filled_by(41, i => {
      part = F64(i) / 40.0
      Point { x: from.x + (to.x - from.x) * part, y: from.y + (to.y - from.y) * part }
    })
  })
}

test "in any direction, a rope keeps off the letters, the tunnels and the middles of the scoops" {
  kind = each(RopeKind.straight, RopeKind.crossed)
  (from, to) = (Point { x: 0.0, y: 0.0 }, shapes.center(Cell { column: each(-1, 1), row: 1 }))
  half_width = 2.7
  for point in strand_points(course(from, to, kind)) {
    for axle in [from, to] {
      expect distance(point, axle) > 14.0 + half_width

      // A tunnel's doorway lies in the middle of a scoop, and is 36 wide.
      for side in Side.all {
        doorway = axle.plus(shapes.polar(44.0, shapes.bearing(side)))
        expect distance(point, doorway) > 18.0 + half_width
      }
    }
  }
}

// Whether rope covers the stone's face, at this distance to each side of the way to its partner.
fn is_covered(sight: Sight, stone: Int, bearing: F64, aside: F64) -> List<Bool> {
  [-aside, aside].map(offset => {
    slant = shapes.degrees(offset.atan2(23.0))
    sight.at(stone, offset.hypot(23.0), bearing + slant).is_rope()
  })
}

test "on a phone, a straight rope's strands run close together, and a crossed one's fan out" {
  set_time_limit(2m)
  tab = open_for_pictures(river(5))
  tab.resize(360, 640)
  sight = look_at_stones(tab, "ropes")

  // A straight rope joins A and D, and a crossed one joins B and G.
  for (stone, bearing) in [(0, 225.0), (3, 45.0)] {
    expect is_covered(sight, stone, bearing, 5.5) == [true, true]
    expect is_covered(sight, stone, bearing, 11.5) == [false, false]
  }

  for (stone, bearing) in [(1, 135.0), (6, 315.0)] {
    expect is_covered(sight, stone, bearing, 5.0) == [false, false]
    expect is_covered(sight, stone, bearing, 10.5) == [true, true]
  }
}

test "each town draws just its own ropes" {
  (town, straight, crossed) = each((18, 0, 0), (river(1), 1, 0), (river(2), 0, 1), (river(6), 1, 2))
  tab = open_muted(town)
  expect tab.count(css(".rope-straight")) == straight and tab.count(css(".rope-crossed")) == crossed
}

test "a click on a rope goes to the stone under it" {
  tab = open_for_pictures(river(1))
  make_turns(tab, "C>")
  on_rope = on_face(tab, "Stone A", 135.0 - 13.5)
  tab.point_at("Stone A", on_rope.x, on_rope.y)
  tab.pointer_down()
  tab.pointer_up()
  expect scoops(tab, 3) == [:north, :west]
}
