// The state of drawing: the step that's selected, the turn to draw next, and the drag in progress.
// A drag only shows a draft, and nothing is saved until it's let go.
import ./desk
import ./point { Point }
import ./sketch { Grip }
import ./tracing { Tracing }
import ./turns { Turn }

// A pointer over the rink. `reach` is how near it has to be to take hold of something, and `label`
// is the step whose label it's over.
pub data Pointer { id: Int, at: Point, reach: F64, label: Int? }

data Hold { grip: Grip, pressed: Pointer, tracing: Tracing, has_moved: Bool = false }

pub var turn = Turn.step
var chosen = 0
var pointer: Pointer? = none
var hold: Hold? = none

live saved = desk.current.tracing

// This is none only when there are no lobes.
pub live selected: Int? = if @saved.lobes.is_empty() {
  none
} else {
  min(@chosen, @saved.lobes.size - 1)
}

// A hold lapses if the tracing changes under it, as it does at an Undo.
live held: Hold? = if @hold?.tracing == @saved { @hold } else { none }

pub live grip: Grip? = if @held is some(held) {
  held.grip
} else {
  @pointer.map(now => grip_of(now))
}

pub live is_reshaping = @held is some(held) and held.grip is :joint(_) | :lobe(_)

// The tracing as it should be shown just now.
pub live shown = if @is_reshaping and @held?.has_moved == true {
  draft() else @saved
} else {
  @saved
}

// The tracing with the lobe that a click would add.
pub live preview: Tracing? = if @grip == :open_ice and is_over_ice() { draft() } else { none }

fn grip_of(now: Pointer) -> Grip {
  found = sketch.grip_at(@saved, now.at, now.reach)
  if found == :open_ice and now.label is some(index) { :label(index) } else { found }
}

fn draft() -> Tracing? { sketch.pulled(@saved, try @grip, (try @pointer).at, @turn) }

fn is_over_ice() -> Bool { @pointer is some(now) and sketch.is_on_ice(now.at) }

pub fn select(index: Int) { @chosen = max(index, 0) }

pub fn choose_turn(next: Turn) { @turn = next }

pub fn press(pressed: Pointer) {
  taken = grip_of(pressed)
  @pointer = pressed
  @hold = Hold { grip: taken, pressed, tracing: @saved }
  if taken is :joint(index) | :lobe(index) | :label(index) { select(index) }
}

pub fn move(now: Pointer) {
  if edit @hold is some(hold) {
    if now.id != hold.pressed.id { return }

    // A hand shakes a little as it clicks, which shouldn't count as a drag.
    if now.at.distance_to(hold.pressed.at) > now.reach / 3.0 { hold.has_moved = true }
  }

  @pointer = now
}

pub fn release(now: Pointer) {
  if @hold?.pressed.id != now.id { return }
  move(now)
  if @held is some(held) {
    if held.grip != :open_ice {
      if held.has_moved { desk.redraw(draft()) }
    } else if is_over_ice() {
      add(draft())
    }
  }

  let_go()
}

pub fn let_go() {
  @hold = none
  @pointer = none
}

pub fn add_ahead() { add(@saved.with_added(sketch.lobe_ahead(@saved, @turn))) }

pub fn remove_selected() {
  if @selected is some(index) { desk.redraw(@saved.without(index)) }
}

pub fn nudge(joint: Int, offset: Point) {
  spot = sketch.spot_near(Point.at(@saved.joint(joint)).plus(offset))
  desk.redraw(@saved.with_joint(joint, spot), field: "joint {joint}")
}

fn add(longer: Tracing?) {
  desk.lengthen(longer)
  if longer is some(drawn) { select(drawn.lobes.size - 1) }
}
