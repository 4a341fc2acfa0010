// The page's frame.
import widgets/dialog
import widgets/shortcuts { Command }
import widgets/tabs
import widgets/toasts
import widgets/tooltips
import ./dilutions/diagram { Dilutions }
import ./files
import ./leaving
import ./order/order { Order }
import ./overview { NoPlan, Overview, Shortfalls }
import ./saving
import ./setup { Setup }
import ./sheet/sheet { Sheet }
import ./shelf/shelves { Shelves }
import ./store
import ./tasks/cards { TaskCards }
import ./top_bar { TopBar }

table Tab   | label: Str {
  tasks     | "Tasks"
  dilutions | "Dilutions"
  order     | "Order"
  sheet     | "Preparation"
  shelf     | "Shelf"
}

type Shortcut = undo | redo

const commands: List<Command<Shortcut>> = [
  Command { id: :undo, label: "Undo", keys: "mod+z" },
  Command { id: :redo, label: "Redo", keys: "mod+shift+z" },
]

// Only `keep` saves, and only once the tab has looked for what other tabs have saved.
claim never uses Storage.set except [saving.keep]
claim before saving.keep(_) { saving.catch_up() called }

var shown = Tab.tasks

view Page() {
  var listener = shortcuts.Listener()

  // A field is saved only when its entry is finished.
  var is_typing = false

  task guard_unsaved {
    run while @is_typing or saving.has_unsaved_changes

    leaving.ask_first()
  }

  <div
    class="app"
    on.input={@is_typing = true}
    on.change={@is_typing = false}
    on.focusin={@is_typing = false}
    on.keydown={
      shortcut = @listener.press(event, commands) else return
      match shortcut {
        :undo => store.undo_change()
        :redo => store.redo_change()
      }
    }
  >
    <TopBar/>
    <Setup/>
    <main>
      if saving.is_unreadable {
        <div class="alert warning unreadable" role="alert">
          <div>
            <p>"The exam that was saved here couldn't be read, so this is the sample."</p>
            <p>"This warning goes at your first change, so download the text before that."</p>
          </div>
          <button class="small screen-only" on.click={files.save_unread()}>
            "Download its text"
          </button>
        </div>
      }
      if saving.is_overtaken {
        <p class="alert warning screen-only" role="alert">
          "Another tab has saved this exam, so your changes here won't be saved. "
          "Reloading shows that version. To keep this one, save it to a file first."
        </p>
      }
      <Overview/>
      if store.plan is some(plan) { <Shortfalls plan={plan}/> } else { <NoPlan/> }
      <tabs.Tabs
        id="views"
        class="tabs screen-only"
        aria-label="Views"
        items={Tab.all}
        selected={@shown}
        on.select={@shown = value}
      >
        view label(tab) { {tab.label} }
      </tabs.Tabs>
      <tabs.Panel id="views">
        match (@shown, store.plan) {
          (:tasks, _) => <TaskCards/>
          (:shelf, _) => <Shelves/>
          (:dilutions, some(plan)) => <Dilutions plan={plan}/>
          (:order, some(plan)) => <Order plan={plan}/>
          (:sheet, some(plan)) => <Sheet plan={plan}/>
          (_, none) => <p class="empty">"This will fill in once the figures fit."</p>
        }
      </tabs.Panel>
    </main>
    <dialog.ConfirmDialog/>
    <toasts.ToastList/>
    <tooltips.Tooltips/>
  </div>
}
