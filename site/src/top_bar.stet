// The bar along the top, with what applies to the whole exam.
import icons { Icon }
import uploads
import widgets/menus
import ./files
import ./store

pub view TopBar() {
  <header class="top screen-only">
    <h1><Icon name={icons.flask_conical}/>"Practical Exam Supply List"</h1>
    <button
      class="icon"
      aria-label="Undo"
      data-tip="Undo"
      disabled={not store.can_undo}
      on.click={store.undo_change()}
    >
      <Icon name={icons.undo_2}/>
    </button>
    <button
      class="icon"
      aria-label="Redo"
      data-tip="Redo"
      disabled={not store.can_redo}
      on.click={store.redo_change()}
    >
      <Icon name={icons.redo_2}/>
    </button>
    <uploads.FileButton
      class="icon"
      aria-label="Open a file"
      data-tip="Open a file"
      accept=".json,application/json"
      multiple={false}
      on.files={for file in value { files.open(file) }}
    >
      <Icon name={icons.folder_open}/>
    </uploads.FileButton>
    <button
      class="icon"
      aria-label="Save to a file"
      data-tip="Save to a file"
      on.click={files.save()}
    >
      <Icon name={icons.save}/>
    </button>
    <menus.Menu class="icon" aria-label="Start over" data-tip="Start over">
      view label() { <Icon name={icons.file_plus}/> }
      <menus.MenuItem on.click={files.start_empty()}>"Start with nothing"</menus.MenuItem>
      <menus.MenuItem on.click={files.start_sample()}>"Start from the sample"</menus.MenuItem>
    </menus.Menu>
  </header>
}
