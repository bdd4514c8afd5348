import icons { Icon }
import uploads
import widgets/menus
import ../commands
import ../rules/samples
import ../rules/wording
import ../sheet/preview
import ../state/document
import ../state/files

pub view TopBar() {
  <header class="top-bar">
    <h1><Icon name={icons.door_open}/>"Floor Exit Check"</h1>
    <input
      class="plan-name"
      aria-label="Name of this floor"
      placeholder="Name this floor"
      maxlength="80"
      value={document.current.name}
      on.change={document.change(it => it.name = value.trim())}
    />
    <button
      class="ghost icon end"
      aria-label="Undo"
      data-tip="Undo"
      disabled={not document.can_undo}
      on.click={commands.run(:undo)}
    >
      <Icon name={icons.undo_2}/>
    </button>
    <button
      class="ghost icon"
      aria-label="Redo"
      data-tip="Redo"
      disabled={not document.can_redo}
      on.click={commands.run(:redo)}
    >
      <Icon name={icons.redo_2}/>
    </button>
    <NewMenu/>
    <uploads.FileButton
      class="ghost"
      accept=".json,application/json"
      multiple={false}
      on.files={for file in value { files.open(file) }}
    >
      <Icon name={icons.folder_open}/>
      <span class="action-name">"Open"</span>
    </uploads.FileButton>
    <button class="ghost" on.click={files.download()}>
      <Icon name={icons.download}/><span class="action-name">"Save a copy"</span>
    </button>
    <button class="ghost icon" aria-label="Help" data-tip="Help" on.click={commands.run(:help)}>
      <Icon name={icons.circle_question_mark}/>
    </button>
    <preview.Buttons/>
  </header>
}

view NewMenu() {
  <menus.Menu class="ghost">
    view label() {
      <Icon name={icons.file_plus}/> <span class="action-name">"New"</span>
    }
    <menus.MenuItem on.click={files.start_blank()}>"Blank floor"</menus.MenuItem>
    <menus.MenuItem on.click={files.start_from(samples.community_hall())}>
      "Sample: community hall"
    </menus.MenuItem>
    <menus.MenuItem on.click={files.start_from(samples.cellar_club())}>
      "Sample: cellar club"
    </menus.MenuItem>
    if document.previous is some(previous) {
      <menus.MenuItem class="previous-floor" on.click={files.bring_back_previous()}>
        "Previous floor: {wording.floor_name(previous)}"
      </menus.MenuItem>
    }
  </menus.Menu>
}
