// Floor Exit Check. The rules are in rules/, what the page remembers is in state/, the floor plan
// is drawn in drawing/, the printout is in sheet/, and the rest of the screen is in panels/.
import widgets/shortcuts
import widgets/toasts
import widgets/tooltips
import ./commands
import ./panels/help { HelpDialog }
import ./panels/side_panel { SidePanel }
import ./panels/stage { Stage }
import ./panels/top_bar { TopBar }
import ./sheet/preview
import ./sheet/sheet { Sheet }
import ./state/capacity_worker
import ./state/document

view Page() {
  var listener = shortcuts.Listener()

  <div
    class="app"
    class.previewing={preview.is_open}
    on.keydown={if @listener.press(event, commands.all()) is some(id) { commands.run(id) }}
  >
    <TopBar/>
    if document.is_unreadable {
      <p class="alert warning" role="alert">
        "The plan that this browser had saved couldn't be read, so this is the sample."
      </p>
    }
    <main class="workbench">
      <Stage/>
      <SidePanel/>
    </main>
    <div class="desk">
      <Sheet source={document.current} report={document.report} found={capacity_worker.current}/>
    </div>
    <HelpDialog/>
    <toasts.ToastList/>
    <tooltips.Tooltips/>
  </div>
}
