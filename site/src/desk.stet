// What the coach is working on. Every change goes through here, to be saved and to be undoable.
import storage
import extra/undo
import widgets/toasts
import ./binder { Binder }
import ./placing { Pattern, Placing, refusal_for }
import ./samples
import ./sequence { Sequence }
import ./tracing { Lobe, Tracing, most_steps_per_sequence }

const slot_name = "wrist-cards"

// Some changes come in runs. A run in one field, such as typing, is one step to undo. A run of
// placings carries on from the exact result of the last.
type Run = in_field(name: Text) | placings(result: Pattern)

var history = undo.History<Binder>.new(max_steps: 200)

// The run that the latest change was part of, if any. Anything else that happens ends it.
var run: Run? = none

// The sequences as this tab last saved them, which is what its history leads back from.
var last_saved: List<Sequence> = []

// Earlier versions of the page saved here. This is only read, and stands in until the first change.
live inherited = storage.slot(slot_name, Binder(samples.serpentine()))

// Only `:unsent` outlasts a crash.
live saved =
  storage.slot(slot_name, @inherited.value, area: :unsent, on.outside_change: hear_other_tab())

pub live everything = @saved.value
pub live sequences = @saved.value.sequences
pub live open_at = @saved.value.open_at
pub live current = @saved.value.current()
pub live pattern = if @run is some(:placings(last)) { last } else { Pattern(@current.tracing) }
pub live can_undo = @history.can_undo()
pub live can_redo = @history.can_redo()

pub live is_unreadable = @saved.is_unreadable or (@saved.found is none and @inherited.is_unreadable)

pub fn saved_text() -> Text? {
  Storage.get(:unsent, slot_name) else Storage.get(:local, slot_name)
}

// Undo would erase another tab's work, so that ends this tab's history. Just opening a sequence
// there doesn't.
fn hear_other_tab() {
  if @sequences != @last_saved { @history.clear() }
  @run = none
}

fn save(changed: Binder, part_of: Run? = none) {
  @last_saved = changed.sequences
  @run = part_of
  @saved.set(changed)
}

fn change_binder(make_change: fn(edit Binder), part_of: Run? = none) {
  var changed = copy @saved.value
  make_change(edit changed)

  // A placing counts even if it moves no joint, or Undo would take the edit before it.
  if part_of is not some(:placings(_)) and changed == @saved.value { return }
  is_same_step = part_of is some(:in_field(_)) and part_of == @run
  if not is_same_step { @history.record(@saved.value) }
  save(changed, part_of: part_of)
}

pub fn change(make_change: fn(edit Sequence), field: Text? = none) {
  var changed = @current
  make_change(edit changed)
  change_binder(it => it.set_current(changed), part_of: field.map(name => Run.in_field(name)))
}

// Every warning goes through here. Unless it's brief, there's time to read a number from it.
pub fn refuse(why: Str, is_brief: Bool = false) {
  toasts.show(why, kind: :warning, duration: if is_brief { 5s } else { 10s })
}

// Takes the result of one of Tracing's changes, which is none if it was refused.
pub fn redraw(drawn: Tracing?, field: Text? = none) {
  accepted = drawn else return refuse("That would leave a lobe under 2 m long.", is_brief: true)
  change(it => it.tracing = accepted, field: field)
}

// The same, for a change that adds a step.
pub fn lengthen(longer: Tracing?) {
  if not @current.tracing.is_full() { return redraw(longer) }
  refuse(
    "No step was added. A sequence can have at most {most_steps_per_sequence} steps.",
    is_brief: true,
  )
}

pub fn change_lobe(index: Int, make_change: fn(edit Lobe), field: Text? = none) {
  var lobe = copy @current.tracing.lobes[index]
  make_change(edit lobe)
  redraw(@current.tracing.with_lobe(index, lobe), field: field.map(name => "{name} {index}"))
}

pub fn place(placing: Placing) {
  if placing.does_nothing() { return refuse("That would leave the tracing just as it is.") }
  placed = @pattern.placed(placing) catch misfit { return refuse(refusal_for(misfit)) }
  changed = Sequence { ..@current, tracing: placed.tracing }
  change_binder(it => it.set_current(changed), part_of: Run.placings(placed))
}

pub fn mirror() { change(it => it = it.mirrored()) }

pub fn add(added: Sequence) { change_binder(it => it.add(added)) }

pub fn remove(index: Int) { change_binder(it => it.remove(index)) }

// Opening a sequence isn't a step to undo.
pub fn open(index: Int) {
  @saved.change(it => it.open(index))
  @run = none
}

pub fn undo_change() {
  var restored = copy @saved.value
  if @history.undo(edit restored) { save(restored) }
}

pub fn redo_change() {
  var restored = copy @saved.value
  if @history.redo(edit restored) { save(restored) }
}
