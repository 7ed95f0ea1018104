// The state of drawing: the step that's selected, the tool, the turn to draw next, and the gesture
// in progress. A drag only shows a draft, and nothing is saved until it's let go.
import ./arc { Arc }
import ./boards { is_on_ice, spot_near }
import ./desk
import ./gesture { Hold, Pointer, Response, Tool, grip_under }
import ./placing { Placing }
import ./point { Point }
import ./sketch { Grip }
import ./tracing { Tracing }
import ./turns { Turn }

// Finding room for more steps' labels than this can't keep up with a drag.
const most_relabeled = 40

pub var turn = Turn.step
var chosen_tool = Tool.draw
var chosen = 0
var pointer: Pointer? = none
var hold: Hold? = none

live saved = desk.current.tracing

// This is none only when there are no lobes.
pub live selected: Int? = if @saved.lobes.is_empty() {
  none
} else {
  min(@chosen, @saved.lobes.size - 1)
}

pub live tool: Tool = if @saved.lobes.is_empty() { :draw } else { @chosen_tool }

// A hold lapses if the tracing changes under it, as it does at an Undo.
live held: Hold? = if @hold?.tracing == @saved { @hold } else { none }

pub live grip: Grip? = if @held is some(held) {
  held.grip
} else {
  @pointer.map(now => grip_under(now, @tool, @saved))
}

// A drag that would move some of the tracing mustn't scroll the page too.
pub live blocks_scrolling = @held?.gesture.on_drag is some(:reshape | :place)

live response: Response = @held?.response else :nothing

// What the drag in progress asks for, and the tracing that comes of it if that fits.
live asked: Placing? = if @response == :place { placing_dragged() } else { none }
live placed: Tracing? = tracing_placed()
pub live fits = @placed is not none

// A placing that doesn't fit, or has many steps, is only shown in outline until it's let go.
live is_outlined = not @fits or @saved.lobes.size > most_relabeled

pub live outline: List<Arc> = if @asked is some(asked) and @is_outlined {
  desk.pattern.arcs_after(asked)
} else {
  []
}

// The tracing as it should be shown just now.
pub live shown: Tracing = match @response {
  :reshape => draft() else @saved
  :place if not @is_outlined => @placed else @saved
  else => @saved
}

// The tracing with the lobe that a click would add.
pub live preview: Tracing? = if @tool == :draw and @grip == :open_ice and is_over_ice() {
  draft()
} else {
  none
}

fn draft() -> Tracing? { sketch.pulled(@saved, try @grip, (try @pointer).at, @turn) }

fn placing_dragged() -> Placing? { (try @held).placing(@tool, (try @pointer).at) }

fn tracing_placed() -> Tracing? {
  pattern = desk.pattern.placed(try @asked) catch _ { return none }
  pattern.tracing
}

fn is_over_ice() -> Bool { @pointer is some(now) and is_on_ice(now.at) }

pub fn select(index: Int) { @chosen = max(index, 0) }

pub fn choose_turn(next: Turn) {
  @turn = next
  choose_tool(:draw)
}

pub fn choose_tool(next: Tool) {
  if next != @tool { let_go() }
  @chosen_tool = next
}

pub fn press(pressed: Pointer) {
  taken = Hold(pressed, @tool, @saved, @selected else 0)
  @pointer = pressed
  @hold = taken
  carry_out(taken.gesture.on_press, taken.pressed)
}

pub fn move(now: Pointer) {
  if edit @hold is some(hold) {
    if now.id != hold.pressed.id { return }
    hold.follow(now.at)
  }

  @pointer = now
}

pub fn release(now: Pointer) {
  if @hold?.pressed.id != now.id { return }
  move(now)
  if @held is some(held) { carry_out(held.response, held.pressed) }
  let_go()
}

fn carry_out(due: Response, pressed: Pointer) {
  match due {
    :nothing | :scroll => {}
    :select => select_under(pressed)
    :add_lobe => if is_over_ice() { add(draft()) }
    :reshape => desk.redraw(draft())
    :place => if @asked is some(asked) { desk.place(asked) }
    :explain_tool => desk.refuse("{@tool.hint} To add a lobe, tick Draw.")
  }
}

fn select_under(pressed: Pointer) {
  if grip_under(pressed, @tool, @saved) is :joint(index) | :lobe(index) | :label(index) {
    select(index)
  }
}

pub fn let_go() {
  @hold = none
  @pointer = none
}

pub fn add_ahead() { add(@saved.with_added(sketch.lobe_ahead(@saved, @turn))) }

pub fn remove_selected() {
  if @selected is some(index) { desk.redraw(@saved.without(index)) }
}

pub fn nudge(joint: Int, offset: Point) {
  spot = spot_near(Point.at(@saved.joint(joint)).plus(offset))
  desk.redraw(@saved.with_joint(joint, spot), field: "joint {joint}")
}

fn add(longer: Tracing?) {
  choose_tool(:draw)
  desk.lengthen(longer)
  if longer is some(drawn) { select(drawn.lobes.size - 1) }
}
