import ./examples { Example }
import ./studio
import ./views/tube_layer { TubeLayer }

view Page() {
  <main>
    <h1>"The Sandwich’s Long Way Down"</h1>
    <div class="sheet"><TubeLayer/></div>
    for example in Example.all {
      <button on.click={studio.open_example(example)}>{example.label}</button>
    }
  </main>
}
