// The game that's on the screen, and all that the player can do to it.
import ./rules/board { Turn }
import ./rules/game { Game }
import ./rules/places

pub var game = Game(places.named[0].town)

pub fn turn(wanted: Turn) { _ = @game.turn(wanted) }
