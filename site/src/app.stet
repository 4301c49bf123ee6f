import widgets/shortcuts
import widgets/tabs
import widgets/toasts
import widgets/tooltips
import ./state/commands
import ./state/editor
import ./state/screen
import ./views/court_form { CourtForm }
import ./views/court_list { CourtList }
import ./views/crossings_panel { CrossingsPanel }
import ./views/fixture_form { FixtureForm }
import ./views/fixture_list { FixtureList }
import ./views/floor { Floor }
import ./views/gym_form { GymForm }
import ./views/paint_panel { PaintPanel }
import ./views/sheet { Sheet }
import ./views/together_panel { TogetherPanel }
import ./views/tools { Tools }
import ./views/top_bar { TopBar }
import ./views/warnings_panel { WarningsPanel }

view Page() {
  var listener = shortcuts.Listener()

  fn press(key: KeyEvent) {
    if key.in_text_field or screen.showing is :sheet { return }
    if @listener.press(key, commands.active_keys) is some(command) { commands.run(command) }
  }

  <div class="app" on.keydown={press(event)}>
    <TopBar/>
    <tabs.Panel id="screens" class="screen" class.desk={screen.showing is :sheet}>
      match screen.showing {
        :plan => <Workspace/>
        :sheet => <Sheet/>
      }
    </tabs.Panel>
    <toasts.ToastList/>
    <tooltips.Tooltips/>
  </div>
}

view Workspace() {
  <main class="workspace">
    <div class="sidebar inputs">
      if editor.is_unreadable {
        <p class="alert warning">"The saved plan couldn't be read, so this is the example."</p>
      }
      <CourtList/>
      <FixtureList/>
      match editor.selected {
        some(:court(court)) => <CourtForm key={court.id} court={court}/>
        some(:fixture(fixture)) => <FixtureForm key={fixture.id} fixture={fixture}/>
        none => <GymForm plan={editor.plan}/>
      }
    </div>
    <div class="stage"><Tools/><Floor/><TogetherPanel/></div>
    <div class="sidebar results"><PaintPanel/><WarningsPanel/><CrossingsPanel/></div>
  </main>
}
