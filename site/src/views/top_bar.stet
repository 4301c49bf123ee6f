import icons { Icon }
import widgets/tabs
import ../state/editor
import ../state/screen { Screen }
import ./file_menu { FileMenu }

pub view TopBar() {
  <header class="top-bar">
    <h1><img src="/icon.svg" alt=""/><span class="wide-only">"Courts Sharing One Gym"</span></h1>
    <tabs.Tabs
      id="screens"
      aria-label="Screens"
      items={Screen.all}
      selected={screen.showing}
      on.select={screen.show(value)}
    >
      view label(tab) { {tab.label} }
    </tabs.Tabs>
    <div class="row end">
      <button
        class="ghost icon"
        aria-label="Undo"
        data-tip="Undo"
        disabled={not editor.can_undo}
        on.click={editor.undo()}
      >
        <Icon name={icons.undo_2}/>
      </button>
      <button
        class="ghost icon"
        aria-label="Redo"
        data-tip="Redo"
        disabled={not editor.can_redo}
        on.click={editor.redo()}
      >
        <Icon name={icons.redo_2}/>
      </button>
      <FileMenu/>
      <button class="primary" aria-label="Print" on.click={screen.print()}>
        <Icon name={icons.printer}/><span class="wide-only">"Print"</span>
      </button>
    </div>
  </header>
}
