// What the page calls things, and what it says about them.
import ./rules/board { Board }
import ./rules/game { Game, Hint }

pub fn letter(stone: Int) -> Text { "{Char(u8(Int('A') + stone))}" }

fn listed(items: [Text]) -> Text {
  if items.size < 2 { return items.join("") }
  items[..items.size - 1].join(", ") + " and " + items[items.size - 1]
}

expect listed(["A"]) == "A" and listed(["A", "B", "C"]) == "A, B and C"

// All that can be seen of a stone, for someone who can't see it.
pub fn description(index: Int, board: Board) -> Text {
  stone = board.stones.get(index) else return ""
  var text = "Scoops face {listed(stone.scoops.list().map(side => Text(side.name)))}."
  for i, other in board.stones {
    if stone.cell.side_toward(other.cell) is some(side) {
      text.add(" {letter(i)} is to the {side.name}.")
    }
  }

  if stone.rope is some(rope) {
    effect = if rope.kind == :straight { "the same way" } else { "the opposite way" }
    text.add(" A {rope.kind.name} rope joins it to {letter(rope.partner)}, which turns {effect}.")
  }

  for side in stone.tunnels.list() {
    state = if stone.open_tunnels().has(side) { "open" } else { "sealed" }
    text.add(" The tunnel to the {side.name} is {state}.")
  }

  text
}

pub fn refusal(stone: Int, partner: Int?, blockers: [Int]) -> Text {
  names = listed(blockers.map(blocker => letter(blocker)))
  verb = if blockers.size == 1 { "has" } else { "have" }
  other =
    partner else return "Stone {letter(stone)} won't turn. {names} {verb} solid rock in its way."
  pair = listed([letter(min(stone, other)), letter(max(stone, other))])
  "{pair} are roped, and won't turn. {names} {verb} solid rock in their way."
}

expect refusal(4, none, [1, 3]) == "Stone E won't turn. B and D have solid rock in its way."

pub fn advice(hint: Hint) -> Text {
  left = hint.turns_left.with_noun("turn", "turns")
  "Turn {letter(hint.turn.stone)} {hint.turn.way.name}. The shortest way from here takes {left}."
}

pub fn praise(lamps: Int, game: Game) -> Text {
  sealed = "Sealed in {game.turns.size} turns"
  match lamps {
    1 => "{sealed}. Do it without a hint to earn a second lamp."
    2 => "{sealed}. Do it in {game.town.fewest_turns()} to earn the third lamp."
    else => "{sealed}, the fewest there can be. Sleep well."
  }
}
