import icons { Icon }
import ../commands
import ../state/document

pub view TopBar() {
  <header class="top-bar">
    <h1><Icon name={icons.door_open}/>"Floor Exit Check"</h1>
    <button
      class="ghost icon end"
      aria-label="Undo"
      data-tip="Undo"
      disabled={not document.can_undo}
      on.click={commands.run(:undo)}
    >
      <Icon name={icons.undo_2}/>
    </button>
    <button
      class="ghost icon"
      aria-label="Redo"
      data-tip="Redo"
      disabled={not document.can_redo}
      on.click={commands.run(:redo)}
    >
      <Icon name={icons.redo_2}/>
    </button>
  </header>
}
