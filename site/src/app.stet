import widgets/tooltips
import ./views/court_list { CourtList }
import ./views/floor { Floor }
import ./views/top_bar { TopBar }

view Page() {
  <div class="app">
    <TopBar/>
    <Workspace/>
    <tooltips.Tooltips/>
  </div>
}

view Workspace() {
  <main class="workspace">
    <div class="sidebar inputs"><CourtList/></div>
    <div class="stage"><Floor/></div>
  </main>
}
