import icons { Icon }
import ./panel { Panel }
import ./scene/scene { Scene }
import ./town_map { TownMap }

var shows_map = false

view Page() {
  <main class="dark">
    <header>
      <h1>"Roll the Stone Doors"</h1>
      <button on.click={@shows_map = true}><Icon name={icons.map}/>"Towns"</button>
    </header>
    <div class="stage"><Scene/></div>
    <div class="dock"><Panel/></div>
    if @shows_map { <TownMap on.close={@shows_map = false}/> }
  </main>
}
