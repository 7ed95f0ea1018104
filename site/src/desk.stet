// What the coach is working on. Every change goes through here, to be saved and to be undoable.
import storage
import extra/undo
import widgets/toasts
import ./binder { Binder }
import ./placing { Pattern, Placing, refusal_for }
import ./samples
import ./sequence { Sequence }
import ./tracing { Lobe, Tracing, most_steps_per_sequence }

const slot_name = "wrist-cards"

var history = undo.History<Binder>.new(max_steps: 200)

// The field that made the latest change, if any. A run of typing in one field is one step to undo.
var last_field: Text? = none

// The result of the latest change, if that was a placing. A run of placings carries on from it.
var last_placed: Pattern? = none

// The sequences as this tab last saved them, which is what its history leads back from.
var last_saved: List<Sequence> = []

// Earlier versions of the page saved here. This is only read, and stands in until the first change.
live inherited = storage.slot(slot_name, Binder(samples.serpentine()))

// Only `:unsent` outlasts a crash.
live saved =
  storage.slot(slot_name, @inherited.value, area: :unsent, on.outside_change: hear_other_tab())

pub live everything = @saved.value
pub live sequences = @saved.value.sequences
pub live open_at = @saved.value.open_at
pub live current = @saved.value.current()
pub live pattern = @last_placed else Pattern(@current.tracing)
pub live can_undo = @history.can_undo()
pub live can_redo = @history.can_redo()

pub live is_unreadable = @saved.is_unreadable or (@saved.found is none and @inherited.is_unreadable)

pub fn saved_text() -> Text? {
  Storage.get(:unsent, slot_name) else Storage.get(:local, slot_name)
}

// Undo would erase another tab's work, so that ends this tab's history. Just opening a sequence
// there doesn't.
fn hear_other_tab() {
  if @sequences != @last_saved { @history.clear() }
  @last_field = none
  @last_placed = none
}

fn save(changed: Binder, field: Text? = none) {
  @last_saved = changed.sequences
  @last_field = field
  @last_placed = none
  @saved.set(changed)
}

fn change_binder(make_change: fn(edit Binder), field: Text? = none) {
  var changed = copy @saved.value
  make_change(edit changed)
  if changed == @saved.value { return }
  if field is none or field != @last_field { @history.record(@saved.value) }
  save(changed, field: field)
}

pub fn change(make_change: fn(edit Sequence), field: Text? = none) {
  var changed = @current
  make_change(edit changed)
  change_binder(it => it.set_current(changed), field: field)
}

// This stays up long enough to read a number from.
pub fn refuse(why: Str) { toasts.show(why, kind: :warning, duration: 10s) }

// Takes the result of one of Tracing's changes, which is none if it was refused.
pub fn redraw(drawn: Tracing?, field: Text? = none) {
  accepted =
    drawn else return toasts.show("That would leave a lobe under 2 m long.", kind: :warning)
  change(it => it.tracing = accepted, field: field)
}

// The same, for a change that adds a step.
pub fn lengthen(longer: Tracing?) {
  if @current.tracing.is_full() {
    toasts.show(
      "No step was added. A sequence can have at most {most_steps_per_sequence} steps.",
      kind: :warning,
    )
  } else {
    redraw(longer)
  }
}

pub fn change_lobe(index: Int, make_change: fn(edit Lobe), field: Text? = none) {
  var lobe = copy @current.tracing.lobes[index]
  make_change(edit lobe)
  redraw(@current.tracing.with_lobe(index, lobe), field: field.map(name => "{name} {index}"))
}

pub fn place(placing: Placing) {
  if placing.does_nothing() { return refuse("That would leave the tracing just as it is.") }
  placed = @pattern.placed(placing) catch misfit { return refuse(refusal_for(misfit)) }
  var changed = copy @saved.value
  changed.set_current(Sequence { ..@current, tracing: placed.tracing })

  // This is a step even if it's too slight to move a joint, or Undo would take the edit before it.
  @history.record(@saved.value)
  save(changed)
  @last_placed = placed
}

pub fn mirror() { change(it => it = it.mirrored()) }

pub fn add(added: Sequence) { change_binder(it => it.add(added)) }

pub fn remove(index: Int) { change_binder(it => it.remove(index)) }

// Opening a sequence isn't a step to undo.
pub fn open(index: Int) {
  @saved.change(it => it.open(index))
  @last_field = none
  @last_placed = none
}

pub fn undo_change() {
  var restored = copy @saved.value
  if @history.undo(edit restored) { save(restored) }
}

pub fn redo_change() {
  var restored = copy @saved.value
  if @history.redo(edit restored) { save(restored) }
}
