// The part of a stone that the player works. It lies over the drawing of the stone.
import ../motion
import ../play
import ../rules/board { Stone, Turn }
import ../rules/sides { Way }
import ../words
import ./drag
import ./grip
import ./shapes { Point }

const bounds_radius = shapes.radius + 2.0

// A press that wanders by less than this many pixels is a tap, however small the stones are drawn.
const tap_wobble = 15.0

data Press { pointer: Int, at: Point }

fn units_per_pixel(event: PointerEvent) -> F64 { 2.0 * bounds_radius / event.width }

// Where the pointer is, measured from the axle in the units of the drawing.
fn from_axle(event: PointerEvent) -> Point {
  scale = units_per_pixel(event)
  Point { x: event.x * scale - bounds_radius, y: event.y * scale - bounds_radius }
}

fn way_at(event: PointerEvent) -> Way {
  if event.x < event.width / 2.0 { :counterclockwise } else { :clockwise }
}

pub view Handle(index: Int, stone: Stone) {
  var press: Press? = none
  var was_dragged = false
  var hovered = Way.clockwise

  // A press that began in the last town can't become a drag in this one. presses.stet lists the
  // other guards against stray presses, none of which hears the pointer move.
  task forget_press {
    restart on play.town_id

    @press = none
  }

  fn turn(way: Way) { play.turn(Turn { stone: index, way }) }

  // With one of these held, a key is the browser's, as Alt and the left arrow is for Back.
  fn turn_by_key(event: KeyEvent, way: Way) {
    if event.alt or event.ctrl or event.meta { return }
    event.prevent_default()
    turn(way)
  }

  fn begin(event: PointerEvent) {
    if event.button != 0 { return }
    grip.cancel(index)
    @press = Press { pointer: event.id, at: from_axle(event) }
    @was_dragged = false
  }

  fn follow(event: PointerEvent) {
    @hovered = way_at(event)
    last = @press else return
    at = from_axle(event)
    if last.pointer != event.id { return }
    if not @was_dragged {
      if (at.x - last.at.x).hypot(at.y - last.at.y) < tap_wobble * units_per_pixel(event) { return }
      @was_dragged = true
      grip.begin(index)
    }

    motion.twist(index, drag.sweep(last.at, at))
    @press = Press { ..last, at }
  }

  fn end(event: PointerEvent, is_canceled: Bool) {
    if @press?.pointer != event.id { return }
    @press = none
    if is_canceled { grip.cancel(index) } else { grip.finish(index) }
  }

  // The browser sends a click at the end of a drag too. A screen reader's click has no count.
  fn tap(event: PointerEvent) {
    if event.click_count == 0 { turn(:clockwise) } else if not @was_dragged { turn(way_at(event)) }
  }

  // A roped stone's arrows go outside the rope's loop.
  arrow_size = if stone.rope is none { 1.0 } else { 1.15 }

  <g
    id="stone-{index}"
    class="handle"
    class.still={play.is_sealed or motion.held is not none}
    transform="translate({shapes.center(stone.cell).svg()})"
    role="button"
    tabindex="0"
    aria-label="Stone {words.letter(index)}"
    aria-description={words.description(index, play.game.board)}
    on.pointerdown={begin(event)}
    on.pointermove={follow(event)}
    on.pointerup={end(event, false)}
    on.pointercancel={end(event, true)}
    on.lostpointercapture={end(event, true)}
    on.click={tap(event)}
    on.keydown.left={turn_by_key(event, :counterclockwise)}
    on.keydown.right={turn_by_key(event, :clockwise)}
    on.keydown.enter={turn_by_key(event, :clockwise)}
    on.keydown.space={turn_by_key(event, :clockwise)}
    on.keydown.escape={grip.cancel(index)}
  >
    // The pointer is measured from this circle's box, so that the box's middle is the axle.
    <circle class="bounds" r={bounds_radius}/>
    <path class="reach" d={shapes.outline(stone.scoops)}/>
    for way in Way.all {
      <path
        class="pointer"
        class.chosen={way == @hovered}
        transform="scale({way.sign * arrow_size} {arrow_size})"
        d="M 14 -15 A 20.5 20.5 0 0 1 16 13 M 15.5 6 L 15 14 L 23 13"
      />
    }
  </g>
}
