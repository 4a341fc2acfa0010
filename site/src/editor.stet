// The dialog that a task, a chemical or an item is edited in. Nothing changes until it's saved.
import icons { Icon }
import unicode
import widgets/dialog
import ./leaving
import ./rules/lab { Refusal }

// A stray click outside would lose what's been typed, so only Cancel and Escape close it.
pub view Editor(title: Str, problem: Str?, on.save, on.close, children: view()) {
  task guard_draft { leaving.ask_first() }

  <dialog.AlertDialog class="editor" role="dialog" aria-label={title} on.close={on.close()}>
    <form on.submit={on.save()}>
      <h2>{title}</h2>
      children()
      if problem is some(message) { <p class="alert danger" role="alert">{message}</p> }
      <footer>
        <button type="button" on.click={on.close()}>"Cancel"</button>
        <button class="primary">"Save"</button>
      </footer>
    </form>
  </dialog.AlertDialog>
}

pub fn tidy(name: Str) -> Text { unicode.words(name).join(" ") }

pub fn problem_with(name: Str) -> Text? {
  if lab.name_key(name).is_empty() { return "Give it a name." }
  none
}

pub fn explain(refusal: Refusal, name: Str) -> Text {
  match refusal {
    :name_taken => "“{tidy(name)}” is already on the shelf."
    :not_on_shelf => "Something in this task has just been deleted from the shelf."
    :changed_meanwhile =>
      "Another tab has changed this. Save again to keep your version, or cancel to keep that one."
    :still_used => panic("a save deletes nothing")
  }
}

pub view EditButtons(name: Str, on.edit, on.delete) {
  <span class="edit-buttons screen-only">
    <button class="icon ghost small" aria-label="Edit {name}" data-tip="Edit" on.click={on.edit()}>
      <Icon name={icons.pencil}/>
    </button>
    <button
      class="icon ghost small"
      aria-label="Delete {name}"
      data-tip="Delete"
      on.click={on.delete()}
    >
      <Icon name={icons.trash_2}/>
    </button>
  </span>
}
