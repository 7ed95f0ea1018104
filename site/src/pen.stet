// The state of drawing: the step that's selected, the tool, the turn to draw next, and the drag in
// progress. A drag only shows a draft, and nothing is saved until it's let go.
import ./arc { Arc }
import ./boards { is_on_ice, spot_near }
import ./desk
import ./placing { Placing }
import ./point { Point }
import ./sketch { Grip }
import ./tracing { Tracing }
import ./turns { Turn }

// Finding room for more steps' labels than this can't keep up with a drag.
const most_relabeled = 40

// A pointer over the rink. `reach` is how near it has to be to take hold of something, and `label`
// is the step whose label it's over.
pub data Pointer { id: Int, is_finger: Bool, at: Point, reach: F64, label: Int? }

// `only_taps` is for a finger that may not drag what it's on, and scrolls the page if it moves.
data Hold {
  grip: Grip,
  pressed: Pointer,
  tracing: Tracing,
  only_taps: Bool = false,
  has_moved: Bool = false,
}

// What the pointer does on the rink. All but the first place the whole tracing.
pub table Tool | label: Str | hint: Str {
  draw         | "Draw"     | "Drag a joint to move it, or a lobe to bend it either way."
  move         | "Move"     | "Drag any lobe or joint to move the whole tracing."
  turn         | "Turn"     | "Drag any lobe or joint round the start to turn it all."
  resize       | "Resize"   | "Drag any lobe or joint toward the start, or away."
}

pub var turn = Turn.step
var chosen_tool = Tool.draw
var chosen = 0
var pointer: Pointer? = none
var hold: Hold? = none

live saved = desk.current.tracing

// This is none only when there are no lobes.
pub live selected: Int? = if @saved.lobes.is_empty() {
  none
} else {
  min(@chosen, @saved.lobes.size - 1)
}

pub live tool: Tool = if @saved.lobes.is_empty() { :draw } else { @chosen_tool }

// A hold lapses if the tracing changes under it, as it does at an Undo.
live held: Hold? = if @hold?.tracing == @saved { @hold } else { none }

pub live grip: Grip? = if @held is some(held) {
  held.grip
} else {
  @pointer.map(now => grip_of(now))
}

pub live is_reshaping = @held is some(held) and not held.only_taps and match held.grip {
  :joint(_) | :lobe(_) => true
  :label(_) => @tool != :draw
  :open_ice => false
}

// What the drag in progress asks for, and the tracing that comes of it if that fits.
live asked: Placing? = placing_dragged()
live placed: Tracing? = tracing_placed()
pub live fits = @placed is not none

// A placing that doesn't fit, or has many steps, is only shown in outline until it's let go.
live is_outlined = not @fits or @saved.lobes.size > most_relabeled

pub live outline: List<Arc> = if @asked is some(asked) and @is_outlined {
  desk.pattern.arcs_after(asked)
} else {
  []
}

// The tracing as it should be shown just now.
pub live shown = if @tool != :draw {
  if not @is_outlined and @placed is some(placed) { placed } else { @saved }
} else if @is_reshaping and @held?.has_moved == true {
  draft() else @saved
} else {
  @saved
}

// The tracing with the lobe that a click would add.
pub live preview: Tracing? = if @tool == :draw and @grip == :open_ice and is_over_ice() {
  draft()
} else {
  none
}

fn grip_of(now: Pointer) -> Grip {
  // The start is the pivot, so it gives no purchase for turning or resizing.
  is_at_start = now.at.distance_to(Point.at(@saved.start)) <= now.reach
  if is_at_start and @tool is :turn | :resize { return :open_ice }
  found = sketch.grip_at(@saved, now.at, now.reach)
  if found == :open_ice and now.label is some(index) { :label(index) } else { found }
}

fn draft() -> Tracing? { sketch.pulled(@saved, try @grip, (try @pointer).at, @turn) }

// The point that was taken hold of follows the pointer, as far as the tool lets it.
fn placing_dragged() -> Placing? {
  taken = try @held
  if not (@is_reshaping and taken.has_moved) { return none }
  (start, from, to) = (Point.at(@saved.start), taken.pressed.at, (try @pointer).at)
  match @tool {
    :draw => none
    :move => Placing.move(to.minus(from).rounded())
    :turn => Placing.turn(start.angle_to(to) - start.angle_to(from))
    :resize => Placing.resize(start.distance_to(to) / start.distance_to(from))
  }
}

fn tracing_placed() -> Tracing? {
  pattern = desk.pattern.placed(try @asked) catch _ { return none }
  pattern.tracing
}

fn is_over_ice() -> Bool { @pointer is some(now) and is_on_ice(now.at) }

pub fn select(index: Int) { @chosen = max(index, 0) }

pub fn choose_turn(next: Turn) {
  @turn = next
  choose_tool(:draw)
}

pub fn choose_tool(next: Tool) {
  if next != @tool { let_go() }
  @chosen_tool = next
}

pub fn press(pressed: Pointer) {
  @pointer = pressed
  if may_be_scrolling(pressed) {
    own = sketch.grip_on_step(@saved, @selected else 0, pressed.at, pressed.reach)
    @hold = Hold {
      grip: own else grip_of(pressed),
      pressed,
      tracing: @saved,
      only_taps: own is none,
    }
  } else {
    @hold = Hold { grip: grip_of(pressed), pressed, tracing: @saved }
    select_under(pressed)
  }
}

// The rink fills a phone's screen. So while drawing, a finger drags only the selected step, and
// selects nothing until it turns out to be a tap.
fn may_be_scrolling(pressed: Pointer) -> Bool { pressed.is_finger and @tool == :draw }

fn select_under(pressed: Pointer) {
  if grip_of(pressed) is :joint(index) | :lobe(index) | :label(index) { select(index) }
}

pub fn move(now: Pointer) {
  if edit @hold is some(hold) {
    if now.id != hold.pressed.id { return }

    // A hand shakes a little as it clicks, which shouldn't count as a drag, or end a tap.
    play = if hold.only_taps { now.reach } else { now.reach / 3.0 }
    if now.at.distance_to(hold.pressed.at) > play { hold.has_moved = true }
  }

  @pointer = now
}

pub fn release(now: Pointer) {
  if @hold?.pressed.id != now.id { return }
  move(now)
  if @held is some(held) and not (held.only_taps and held.has_moved) {
    if @asked is some(asked) {
      desk.place(asked)
    } else if held.grip != :open_ice {
      if held.has_moved {
        desk.redraw(draft())
      } else if may_be_scrolling(held.pressed) {
        select_under(held.pressed)
      }
    } else if @tool != :draw {
      desk.refuse("{@tool.hint} To add a lobe, tick Draw.")
    } else if is_over_ice() {
      add(draft())
    }
  }

  let_go()
}

pub fn let_go() {
  @hold = none
  @pointer = none
}

pub fn add_ahead() { add(@saved.with_added(sketch.lobe_ahead(@saved, @turn))) }

pub fn remove_selected() {
  if @selected is some(index) { desk.redraw(@saved.without(index)) }
}

pub fn nudge(joint: Int, offset: Point) {
  spot = spot_near(Point.at(@saved.joint(joint)).plus(offset))
  desk.redraw(@saved.with_joint(joint, spot), field: "joint {joint}")
}

fn add(longer: Tracing?) {
  choose_tool(:draw)
  desk.lengthen(longer)
  if longer is some(drawn) { select(drawn.lobes.size - 1) }
}
