import ./studio
import ./views/easel { Easel }
import ./views/panel { Panel }

view Page() {
  <main class="studio">
    <header class="masthead">
      <h1>"The Sandwich’s " <em>"Long Way Down"</em></h1>
      <p>
        "Shade the sheet. One unbroken tube winds from the mouth to the exit, and packs tightly wherever it’s dark."
      </p>
    </header>
    <div class="stage">
      <Easel/>
      <p id="point-count">{studio.current.point_count().with_noun("point")}</p>
    </div>
    <Panel/>
  </main>
}
