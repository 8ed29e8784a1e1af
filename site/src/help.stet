// The dialog that explains the game.
import icons { Icon }
import widgets/dialog
import widgets/shortcuts
import ./commands
import ./lamps { LampRow }
import ./rules/board { Board }
import ./rules/sketch
import ./scene/marks { Marks }
import ./scene/millstone { Millstone, Socket }
import ./scene/rope { Ropes }

const blocked_pair = sketch.board("\n.└.╷")
const free_pair = sketch.board("\n.└.╴")
const straight_pair = sketch.board("\n.└\n..↘\n...└")
const crossed_pair = sketch.board("\n.└\n..⤡\n...└")

pub view Help(on.close) {
  <dialog.Dialog class="cavern help" aria-label="How to play" on.close={on.close()}>
    <header>
      <h2>"How to play"</h2>
      <button class="icon" aria-label="Close" on.click={on.close()}><Icon name={icons.x}/></button>
    </header>
    <p>
      "No lamp will burn while the night wind gets in. Turn the stones until solid rock covers "
      "every tunnel at once. You may have to open one again to free another stone."
    </p>
    <div class="examples">
      <Example board={blocked_pair}>"A is stuck, because B's rim is in its way."</Example>
      <Example board={free_pair}>"B faces A with a scoop, so A can turn."</Example>
    </div>
    <p>
      "Drag a stone round, or tap its right side to turn it clockwise and its left side to turn "
      "it back. Each notch counts as one turn. There are no dead ends."
    </p>
    <p>
      "Under the river, some stones are roped in pairs. A pair turns together, as one turn, and "
      "only while every neighbor of both stones faces them with a scoop."
    </p>
    <div class="examples">
      <RopeExample board={straight_pair}>"A straight rope turns both the same way."</RopeExample>
      <RopeExample board={crossed_pair}>"A crossed rope turns them opposite ways."</RopeExample>
    </div>
    <ul class="scores">
      <li><LampRow lit={1}/>"Seal the town"</li>
      <li><LampRow lit={2}/>"Without a hint"</li>
      <li><LampRow lit={3}/>"And in the fewest turns"</li>
    </ul>
    <h3>"Keys"</h3>
    <p>"Tab goes from stone to stone, and the left and right arrows turn it."</p>
    <shortcuts.Sheet commands={commands.all}/>
  </dialog.Dialog>
}

view Example(board: Board, children: view()) {
  <figure>
    <svg viewBox="-58 -58 196 116" aria-hidden="true">
      <Stones board={board}/>
      <Marks mark={:refused(0, board.blockers(0))} board={board}/>
    </svg>
    <figcaption>children()</figcaption>
  </figure>
}

view RopeExample(board: Board, children: view()) {
  <figure>
    <svg viewBox="-58 -58 196 196" aria-hidden="true"><Stones board={board}/></svg>
    <figcaption>children()</figcaption>
  </figure>
}

view Stones(board: Board) {
  for index, stone in board.stones key index { <Socket stone={stone}/> }
  for index, stone in board.stones key index {
    <Millstone index={index} stone={stone} angle={0.0}/>
  }
  <Ropes board={board}/>
}
