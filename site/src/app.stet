import ./panel { Panel }
import ./scene/scene { Scene }

view Page() {
  <main class="dark">
    <header><h1>"Roll the Stone Doors"</h1></header>
    <div class="stage"><Scene/></div>
    <div class="dock"><Panel/></div>
  </main>
}
