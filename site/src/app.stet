import widgets/shortcuts
import widgets/toasts
import widgets/tooltips
import ./state/commands
import ./state/editor
import ./views/court_form { CourtForm }
import ./views/court_list { CourtList }
import ./views/crossings_panel { CrossingsPanel }
import ./views/floor { Floor }
import ./views/gym_form { GymForm }
import ./views/paint_panel { PaintPanel }
import ./views/together_panel { TogetherPanel }
import ./views/tools { Tools }
import ./views/top_bar { TopBar }
import ./views/warnings_panel { WarningsPanel }

view Page() {
  var listener = shortcuts.Listener()

  fn press(key: KeyEvent) {
    if key.in_text_field { return }
    if @listener.press(key, commands.keys) is some(command) { commands.run(command) }
  }

  <div class="app" on.keydown={press(event)}>
    <TopBar/>
    <Workspace/>
    <toasts.ToastList/>
    <tooltips.Tooltips/>
  </div>
}

view Workspace() {
  <main class="workspace">
    <div class="sidebar inputs">
      <CourtList/>
      if editor.selected is some(court) {
        <CourtForm key={court.id} court={court}/>
      } else {
        <GymForm plan={editor.plan}/>
      }
    </div>
    <div class="stage"><Tools/><Floor/><TogetherPanel/></div>
    <div class="sidebar results"><PaintPanel/><WarningsPanel/><CrossingsPanel/></div>
  </main>
}
