import widgets/shortcuts
import widgets/toasts
import widgets/tooltips
import ./state/commands
import ./views/court_list { CourtList }
import ./views/floor { Floor }
import ./views/tools { Tools }
import ./views/top_bar { TopBar }

view Page() {
  var listener = shortcuts.Listener()

  fn press(key: KeyEvent) {
    if key.in_text_field { return }
    if @listener.press(key, commands.keys) is some(command) { commands.run(command) }
  }

  <div class="app" on.keydown={press(event)}>
    <TopBar/>
    <Workspace/>
    <toasts.ToastList/>
    <tooltips.Tooltips/>
  </div>
}

view Workspace() {
  <main class="workspace">
    <div class="sidebar inputs"><CourtList/></div>
    <div class="stage"><Tools/><Floor/></div>
  </main>
}
