// The page: its layout, and the shortcuts that work anywhere on it.
import uploads
import widgets/shortcuts
import widgets/toasts
import widgets/tooltips
import ./commands
import ./drawing { Drawing }
import ./photo_files
import ./save_and_print
import ./studio
import ./views/easel { Easel }
import ./views/journey { Journey }
import ./views/panel { Panel }
import ./views/printout { Printout }
import ./views/toolbar { Toolbar }

// Every edit comes from a gesture or from `make`, which can't move an end. So what's proved of
// gestures covers every control on the page.
claim never uses Drawing.apply except [studio.press, studio.move, studio.make]

// The only other ways to change the drawing are to go back, and to load the doodle that's kept.
claim never uses Drawing.restore except [studio.undo, studio.redo, studio.cancel_gesture]
claim never uses Drawing.new except [studio.first_drawing, studio.take_up_kept]

view Page() {
  var listener = shortcuts.Listener()

  <main
    class="studio"
    on.mount={photo_files.take_drops_anywhere()}
    on.keydown={if @listener.press(event, commands.all) is some(id) { commands.run(id) }}
  >
    <header class="masthead">
      <h1>"The Sandwich’s " <em>"Long Way Down"</em></h1>
      <p>
        "Shade the sheet. One unbroken tube winds from the mouth to the exit, and packs tightly wherever it’s dark."
      </p>
    </header>
    <div class="stage">
      <Toolbar/>
      <uploads.DropZone on.files={photo_files.open_first(value)}><Easel/></uploads.DropZone>
      <Journey/>
    </div>
    <Panel/>
    <tooltips.Tooltips/>
    <toasts.ToastList/>
  </main>
  if save_and_print.printout is some(layout) { <Printout layout={layout}/> }
}
