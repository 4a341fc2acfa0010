// Saving the whole exam to a file, and putting another in its place.
import browser
import json
import widgets/dialog
import widgets/toasts
import ./rules/exam { Exam }
import ./rules/kept_exam
import ./rules/lab { Lab }
import ./rules/settings { Settings }
import ./sample/sample
import ./saving
import ./store
import ./words

pub fn save() {
  Files.download(File([json.encode(store.exam)], "{words.file_name(store.exam.title)}.json"))
}

pub fn save_unread() {
  text =
    saving.unread_text() else return toasts.show("This browser no longer has it.", kind: :error)
  Files.download(File([text], "unreadable-exam.json"))
}

pub action open(file: File) {
  queue if running

  text = await Files.read_text(file) else ""
  opened = kept_exam.read(text) else {
    toasts.show("That file isn't an exam that was saved from this page.", kind: :error)
    return
  }

  is_renamed = json.try_decode<Exam>(text) is none
  caution = "Some of its entries share a name, so the later ones get a number, and aren't pooled. "
  await offer(opened, "Open this file?", caution: if is_renamed { caution } else { "" })
}

pub action start_empty() {
  skip if running

  empty = Exam { title: "", currency: store.currency, settings: Settings {}, lab: Lab() }
  await offer(empty, "Start with nothing?")
}

pub action start_sample() {
  skip if running

  await offer(sample.exam(), "Start from the sample?")
}

// Undo doesn't outlast a reload, so the coach is asked before any work is replaced.
fn offer(replacement: Exam, question: Str, caution: Str = "") {
  detail = caution
    + "This replaces your tasks, shelf and settings. To keep them, save them to a file first."
  if await dialog.confirm(question, detail: detail, accept: "Replace", is_destructive: true) {
    store.change(it => it = copy replacement)
  }
}
