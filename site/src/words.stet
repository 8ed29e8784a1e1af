// What the page calls things, and what it says about them.
import ./rules/game { Hint }

pub fn letter(stone: Int) -> Text { "{Char(u8(Int('A') + stone))}" }

fn listed(items: [Text]) -> Text {
  if items.size < 2 { return items.join("") }
  items[..items.size - 1].join(", ") + " and " + items[items.size - 1]
}

expect listed(["A"]) == "A" and listed(["A", "B", "C"]) == "A, B and C"

pub fn refusal(stone: Int, blockers: [Int]) -> Text {
  names = listed(blockers.map(blocker => letter(blocker)))
  verb = if blockers.size == 1 { "has" } else { "have" }
  "Stone {letter(stone)} won't turn. {names} {verb} solid rock in its way."
}

pub fn advice(hint: Hint) -> Text {
  left = hint.turns_left.with_noun("turn", "turns")
  "Turn {letter(hint.turn.stone)} {hint.turn.way.name}. The shortest way from here takes {left}."
}
