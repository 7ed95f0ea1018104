// What a press on the rink means. That's settled as the pointer goes down, and all that's then left
// to learn is whether it's a tap or a drag.
import ./placing { Placing }
import ./point { Point }
import ./sketch { Grip, grips_at }
import ./tracing { Tracing }

// A pointer over the rink. `reach` is how near it has to be to take hold of something, and `label`
// is the step whose label it's over.
pub data Pointer { id: Int, is_finger: Bool, at: Point, reach: F64, label: Int? }

// What the pointer does on the rink. All but the first place the whole tracing.
pub table Tool | label: Str | hint: Str {
  draw         | "Draw"     | "Drag a joint to move it, or a lobe to bend it either way."
  move         | "Move"     | "Drag any lobe or joint to move the whole tracing."
  turn         | "Turn"     | "Drag any lobe or joint round the start to turn it all."
  resize       | "Resize"   | "Drag any lobe or joint toward the start, or away."
}

// `pen` carries these out, except that scrolling is left to the browser.
pub type Response = nothing | select | add_lobe | reshape | place | explain_tool | scroll

// Each row is all that one gesture does. The last two are for Move, Turn and Resize, and the rest
// are for Draw. The rink fills a phone's screen, so a finger drags only the selected step there,
// and selects nothing until it turns out to be a tap.
pub table Gesture    | on_press: Response | on_tap: Response | on_drag: Response {
  mouse_on_ice       | :nothing           | :add_lobe        | :add_lobe
  mouse_on_label     | :select            | :nothing         | :nothing
  mouse_on_step      | :select            | :nothing         | :reshape
  finger_on_ice      | :nothing           | :add_lobe        | :scroll
  finger_on_selected | :nothing           | :select          | :reshape
  finger_on_other    | :nothing           | :select          | :scroll
  placing_on_ice     | :nothing           | :explain_tool    | :explain_tool
  placing_on_step    | :select            | :nothing         | :place
}

// A gesture in progress, on the tracing that was pressed. `response` is what letting go now does.
pub data Hold {
  gesture: Gesture,
  grip: Grip,
  pressed: Pointer,
  tracing: Tracing,
  response: Response,
}

// On a blank rink, `selected` is 0, and all that this step has is the start.
pub fn Hold.new(pressed: Pointer, tool: Tool, tracing: Tracing, selected: Int) -> Hold {
  // While drawing, a finger's drag scrolls, unless it has the selected step's lobe or joint.
  claim if pressed.is_finger and tool == :draw and result.gesture.on_drag != :scroll {
    result.grip == :lobe(selected)
      or result.grip == :joint(selected)
      or result.grip == :joint(selected + 1)
  }

  (gesture, grip) = gesture_of(pressed, tool, tracing, selected)
  Hold { gesture, grip, pressed, tracing, response: gesture.on_tap }
}

fn gesture_of(pressed: Pointer, tool: Tool, tracing: Tracing, selected: Int) -> (Gesture, Grip) {
  grip = grip_under(pressed, tool, tracing)
  match (tool, pressed.is_finger, grip) {
    (:draw, false, :open_ice) => (:mouse_on_ice, grip)
    (:draw, false, :label(_)) => (:mouse_on_label, grip)
    (:draw, false, _) => (:mouse_on_step, grip)
    (:draw, true, :open_ice) => (:finger_on_ice, grip)
    (:draw, true, _) => match part_under(pressed, tracing, selected) {
      some(part) => (:finger_on_selected, part)
      none => (:finger_on_other, grip)
    }
    (_, _, :open_ice) => (:placing_on_ice, grip)
    else => (:placing_on_step, grip)
  }
}

pub fn grip_under(pointer: Pointer, tool: Tool, tracing: Tracing) -> Grip {
  // The start is the pivot, so it gives no purchase for turning or resizing.
  is_at_start = pointer.at.distance_to(Point.at(tracing.start)) <= pointer.reach
  if is_at_start and tool is :turn | :resize { return :open_ice }
  if grips_at(tracing, pointer.at, pointer.reach).first() is some(grip) { return grip }
  if pointer.label is some(index) { :label(index) } else { :open_ice }
}

// The part of one step that's under the pointer, even if another step's is there too.
fn part_under(pointer: Pointer, tracing: Tracing, step: Int) -> Grip? {
  found = grips_at(tracing, pointer.at, pointer.reach)
  [Grip.joint(step), :joint(step + 1), :lobe(step)].first_where(part => found.has(part))
}

// A tap becomes a drag once the pointer has gone far enough, and stays one if it comes back.
pub fn Hold.follow(edit self, to: Point) {
  // A hand shakes a little as it clicks. Where a drag would only scroll, a tap may slip further.
  play = if @gesture.on_drag == :scroll { @pressed.reach } else { @pressed.reach / 3.0 }
  if to.distance_to(@pressed.at) > play { @response = @gesture.on_drag }
}

// The point that was taken hold of follows the pointer, as far as the tool lets it.
pub fn Hold.placing(self, tool: Tool, to: Point) -> Placing? {
  (start, from) = (Point.at(@tracing.start), @pressed.at)
  match tool {
    :draw => none
    :move => Placing.move(to.minus(from).rounded())
    :turn => Placing.turn(start.angle_to(to) - start.angle_to(from))
    :resize => Placing.resize(start.distance_to(to) / start.distance_to(from))
  }
}
