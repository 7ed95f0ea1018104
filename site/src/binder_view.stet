// The menus for starting, opening, keeping and deleting sequences.
import browser
import icons { Icon }
import json
import widgets/dialog
import widgets/menus
import widgets/toasts
import ./desk
import ./pen
import ./samples
import ./sequence { Sequence }
import ./tracing { most_steps_per_sequence }

var files_read = 0

fn start(sequence: Sequence) {
  desk.add(sequence)
  pen.select(0)
}

action delete() {
  skip if running

  (asked_of, name) = (copy desk.everything, desk.current.name())
  steps = desk.current.tracing.lobes.size.with_noun("step", "steps")
  is_agreed = await dialog.confirm(
    "Delete “{name}”, which has {steps}?",
    detail: "Undo can bring it back, but not after the page is reloaded.",
    accept: "Delete",
    decline: "Keep it",
    is_destructive: true,
  )
  if not is_agreed { return }

  // Another tab may have been at work while the question was open.
  if desk.everything.find_again(asked_of) is some(index) {
    desk.remove(index)
    toasts.show("Deleted “{name}”. Undo brings it back.")
  } else {
    desk.refuse("Nothing was deleted, since another tab changed your sequences.", is_brief: true)
  }
}

fn save_file() {
  Files.download(File([json.encode(desk.current)], "{desk.current.name()}.json"))
}

action open_file(file: File) {
  queue if running

  if await Files.read_text(file) is some(text) and json.try_decode<Sequence>(text) is some(found) {
    start_from_file(found)
  } else {
    toasts.show("That file isn't a sequence from this page.", kind: :error)
  }

  // A new key replaces the field, so that the same file can be chosen again.
  @files_read += 1
}

fn start_from_file(found: Sequence) {
  steps = found.tracing.lobes.size
  if steps <= most_steps_per_sequence { return start(found) }
  toasts.show(
    "That file has {steps} steps. A sequence can have at most {most_steps_per_sequence}.",
    kind: :error,
  )
}

fn save_unreadable() {
  if desk.saved_text() is some(text) { Files.download(File([text], "Unread wrist cards.json")) }
}

pub view UnreadableNotice() {
  if not desk.is_unreadable { return }

  <p class="unreadable" role="alert">
    "The sequences that this browser last saved can't be read. Keep a copy to have repaired, before you change anything here. "
    <button class="small" on.click={save_unreadable()}>"Save them to a file"</button>
  </p>
}

pub view BinderMenus() {
  <menus.Menu class="ghost">
    view label() { <Icon name={icons.plus}/>"New" }
    <menus.MenuItem on.click={start(Sequence { ..Sequence.blank(), coach: desk.current.coach })}>
      "Blank rink"
    </menus.MenuItem>
    <menus.MenuItem on.click={start(Sequence { ..desk.current, skater: "" })}>
      "Copy for another skater"
    </menus.MenuItem>
    <hr/>
    for sample in samples.all() key sample.title {
      <menus.MenuItem on.click={start(Sequence { ..sample, coach: desk.current.coach })}>
        "Sample: {sample.title}"
      </menus.MenuItem>
    }
  </menus.Menu>
  <menus.Menu class="ghost">
    view label() { <Icon name={icons.folder_open}/>"My sequences" }
    for at, sequence in desk.sequences key at {
      <menus.RadioItem checked={at == desk.open_at} on.click={desk.open(at)}>
        {sequence.name()}
      </menus.RadioItem>
    }
    <hr/>
    <menus.MenuItem on.click={save_file()}>"Save this one to a file"</menus.MenuItem>
    <menus.MenuItem on.click={Window.click_match("#sequence-file", 0)}>
      "Open a file…"
    </menus.MenuItem>
    <menus.MenuItem on.click={delete()}>"Delete this one"</menus.MenuItem>
  </menus.Menu>
  <input
    type="file"
    id="sequence-file"
    class="sr-only"
    tabindex="-1"
    aria-label="Sequence file"
    accept=".json"
    key={@files_read}
    on.change={for file in event.files { open_file(file) }}
  />
}
