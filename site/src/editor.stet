// The dialog that a task, a chemical or an item is edited in. Nothing changes until it's saved.
import icons { Icon }
import widgets/dialog
import ./drafts { Unfinished }
import ./leaving
import ./rules/lab { Refusal }

// `saved` looks up the entry as it's stored now, which is none for a new one. `save` finishes the
// draft and stores it in place of the version that it's given, which is the one that the coach saw.
//
// A stray click outside would lose what's been typed, so only Cancel and Escape close it.
pub view Editor<Saved: Copy + Equal + Owned, Draft: Copy + Equal + Owned>(
  noun: Str,
  name: Str,
  draft: Draft,
  saved: fn() -> Saved?,
  save: later nonblocking fn(Saved?) fails Unfinished | Refusal,
  on.saved,
  on.close,
  children: view(),
) {
  live title = if saved() is none { "New {noun}" } else { "Edit {noun}" }

  var last_seen = saved()
  var first_draft = draft
  var problem: Text? = none
  var is_asking = false

  task guard_draft { leaving.ask_first() }

  fn submit() {
    save(@last_seen) catch failure {
      match failure {
        Unfinished(unfinished) => @problem = unfinished.problem
        Refusal(refusal) => {
          @problem = explain(refusal, name)

          // The coach has now been told, so a second Save replaces another tab's change.
          @last_seen = saved()
        }
      }

      return
    }

    on.saved()
    on.close()
  }

  fn escape() {
    if draft != @first_draft { @is_asking = true } else { on.close() }
  }

  <dialog.AlertDialog class="editor" role="dialog" aria-label={@title} on.close={escape()}>
    <form on.submit={submit()}>
      <h2>{@title}</h2>
      children()
      if @problem is some(message) { <p class="alert danger" role="alert">{message}</p> }
      <footer>
        <button type="button" on.click={on.close()}>"Cancel"</button>
        <button class="primary">"Save"</button>
      </footer>
    </form>
  </dialog.AlertDialog>
  if @is_asking {
    <DiscardQuestion on.keep={@is_asking = false} on.discard={on.close()}/>
  }
}

// Unlike `dialog.confirm`, this takes Escape for itself. After a few presses in a row, the browser
// would send it to the editor too, which would only ask again.
view DiscardQuestion(on.keep, on.discard) {
  <dialog.AlertDialog
    aria-label="Discard your changes?"
    on.keydown.escape.prevent={on.keep()}
    on.close={on.keep()}
  >
    <h2>"Discard your changes?"</h2>
    <footer>
      <button type="button" autofocus on.click={on.keep()}>"Keep editing"</button>
      <button type="button" class="danger" on.click={on.discard()}>"Discard"</button>
    </footer>
  </dialog.AlertDialog>
}

fn explain(refusal: Refusal, name: Str) -> Text {
  match refusal {
    :name_taken => "“{drafts.tidy(name)}” is already on the shelf."
    :not_on_shelf => "Something in this task has just been deleted from the shelf."
    :changed_meanwhile =>
      "Another tab has changed this. Save again to keep your version, or cancel to keep that one."
    :still_used => panic("a save deletes nothing")
  }
}

pub view EditButtons(name: Str, on.edit, on.delete) {
  <span class="edit-buttons screen-only">
    <button class="icon ghost small" aria-label="Edit {name}" data-tip="Edit" on.click={on.edit()}>
      <Icon name={icons.pencil}/>
    </button>
    <button
      class="icon ghost small"
      aria-label="Delete {name}"
      data-tip="Delete"
      on.click={on.delete()}
    >
      <Icon name={icons.trash_2}/>
    </button>
  </span>
}
