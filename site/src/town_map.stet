// The dialog in which to choose a town.
import icons { Icon }
import widgets/dialog
import ./lamps { LampRow }
import ./play
import ./rules/atlas
import ./rules/board { Board }
import ./rules/places { named, named_river }
import ./saving
import ./scene/rope { Ropes }
import ./scene/shapes
import ./visits

const depths: [Str] = ["Under the fields", "Under the roots", "Under the springs"]
const towns_per_depth = named.size / depths.size

pub view TownMap(on.close) {
  fn choose(town: Int) {
    visits.go_to(town)
    on.close()
  }

  progress = saving.saved

  <dialog.Dialog class="cavern town-map" aria-label="Towns" on.close={on.close()}>
    <header>
      <h2>"Towns"</h2>
      <p class="total">"{progress.all_lamps().with_noun("lamp", "lamps")} lit"</p>
      <button class="icon" aria-label="Close" on.click={on.close()}><Icon name={icons.x}/></button>
    </header>
    <div class="levels">
      for depth, title in depths key depth {
        <h3>{title}</h3>
        <div class="towns">
          for town in depth * towns_per_depth + 1..=(depth + 1) * towns_per_depth {
            <TownButton town={town} on.click={choose(town)}/>
          }
        </div>
      }
      <h3>"Under the river"</h3>
      <div class="towns">
        for town in atlas.river(1)..=atlas.river(named_river.size) {
          <TownButton town={town} on.click={choose(town)}/>
        }
      </div>
      <h3>"Downstream"</h3>
      <DugTowns first={atlas.river(1)} on.choose={choose(value)}>"Dig a river town"</DugTowns>
      <h3>"Off the map"</h3>
      <DugTowns first={1} on.choose={choose(value)}>"Dig a new town"</DugTowns>
    </div>
  </dialog.Dialog>
}

// The towns of the same kind as the first that have been dug, and a button that digs another.
view DugTowns(first: Int, children: view(), on.choose: Int) {
  visited =
    saving.saved.visited(play.town_id).filter(it => atlas.is_river(it) == atlas.is_river(first))

  <div class="towns">
    for town in visited.filter(town => atlas.charted(town) is none) {
      <TownButton town={town} on.click={on.choose(town)}/>
    }
    <button class="plain town" on.click={on.choose(atlas.first_undug(first, visited))}>
      <Icon name={icons.pickaxe}/><strong>children()</strong>
    </button>
  </div>
}

view TownButton(town: Int, ...button) {
  is_current = town == play.town_id
  <button
    class="plain town"
    aria-current={if is_current { "true" } else { "false" }}
    autofocus={is_current}
    ...
  >
    <small>{atlas.label(town)}</small>
    if atlas.charted(town) is some(place) { <Miniature board={place.start}/> }
    <strong>{atlas.name(town)}</strong>
    <LampRow lit={saving.saved.lamps_in(town)}/>
  </button>
}

view Miniature(board: Board) {
  centers = board.stones.map(stone => shapes.center(stone.cell))
  middle = (centers.map(it => it.x).max() else 0.0) / 2.0
  level = (centers.map(it => it.y).max() else 0.0) / 2.0

  <svg class="miniature" viewBox="{middle - 215.0} {level - 135.0} 430 270" aria-hidden="true">
    for i, stone in board.stones key i {
      <path d={shapes.outline(stone.scoops)} transform="translate({centers[i].svg()})"/>
    }
    <Ropes board={board}/>
  </svg>
}
