// Adds copies of some footwork to the end of a tracing.
import ./arc { arc_of }
import ./edges { Edge }
import ./fitting { Fault, fitted }
import ./phrases { Stretch }
import ./point { Point }
import ./rink { Spot }
import ./tracing { Lobe, Tracing, most_steps_per_sequence }
import ./turns { Turn }

pub table Feet | label: Str {
  same         | "Same feet"
  alternate    | "Alternate feet"
}

pub type Copies = Int where it >= 1

pub data Repeat { original: Stretch, copies: Copies, feet: Feet }

pub type Obstacle = misfit(Fault) | step_limit

pub data NoRoom { obstacle: Obstacle, would_fit: Int }

fn Repeat.steps(self) -> Int { @original.end - @original.first }

// Copies are numbered from 1.
fn Repeat.mirrors(self, number: Int) -> Bool { @feet == :alternate and number % 2 == 1 }

pub fn repeated(tracing: Tracing, repeat: Repeat) -> Tracing {
  require 0 <= repeat.original.first < repeat.original.end <= tracing.lobes.size

  // The steps that were there are kept, and all of the copies are added, within the limit.
  spec kept = tracing.lobes.size
  claim if succeeds {
    result.start == tracing.start and result.lobes[..kept] == tracing.lobes
  }

  claim if succeeds {
    result.lobes.size == kept + repeat.copies * (repeat.original.end - repeat.original.first)
      and result.lobes.size <= 200
  }

  claim if succeeds {
    every at in kept..result.lobes.size {
      is_copied(result.lobes[at], result.lobes[at - 1].edge, tracing, repeat, at - kept)
    }
  }

  // The ice may run out before the limit does, so the copies that it allows are tried first.
  allowed = max(most_steps_per_sequence - tracing.lobes.size, 0) / repeat.steps()
  if allowed == 0 { fail NoRoom { obstacle: :step_limit, would_fit: 0 } }
  joints = fitted(exact_joints(tracing, repeat, min(repeat.copies, allowed))) catch misfit {
    fail NoRoom { obstacle: :misfit(misfit.fault), would_fit: misfit.index / repeat.steps() }
  }

  if repeat.copies > allowed { fail NoRoom { obstacle: :step_limit, would_fit: allowed } }

  var lobes = tracing.lobes
  for added, end in joints[1..] {
    lobes.push(copied_lobe(tracing, repeat, added, lobes[lobes.size - 1].edge, end))
  }

  Tracing.of(tracing.start, lobes) else panic("fitted joints are far enough apart")
}

// The tracing's last joint, and then those of the copies. Each copy sets off from the exact end of
// the one before, so that rounding doesn't add up.
fn exact_joints(tracing: Tracing, repeat: Repeat, copies: Size) -> List<Point> {
  require repeat.steps() > 0
  claim result.size == 1 + copies * repeat.steps()

  Stretch { first, end } = repeat.original
  way_in = arc_of(tracing, first)
  veer = arc_of(tracing, end - 1).heading(1.0) - way_in.heading(0.0)
  last = arc_of(tracing, tracing.lobes.size - 1)
  var joints: List<Point> = [last.to], heading = last.heading(1.0)
  for number in 1..=copies {
    from = joints[joints.size - 1]
    side = if repeat.mirrors(number) { -1.0 } else { 1.0 }
    joints += tracing.lobes[first..end].map(lobe => {
      // As the skater sets off, x is ahead of her and y is to her right.
      Point { x, y } = Point.at(lobe.end).minus(way_in.from).rotated(-way_in.heading(0.0))
      from.plus(Point(x, side * y).rotated(heading))
    })

    heading += side * veer
  }

  joints
}

// The lobe that comes after `added` others have been added, the last of which is on `entry`.
fn copied_lobe(tracing: Tracing, repeat: Repeat, added: Size, entry: Edge, end: Spot) -> Lobe {
  require 0 <= repeat.original.first < repeat.original.end <= tracing.lobes.size
  claim is_copied(result, entry, tracing, repeat, added)

  index = repeat.original.first + added % repeat.steps()
  var lobe = tracing.lobes[index]
  if repeat.mirrors(added / repeat.steps() + 1) { lobe = lobe.mirrored() }
  lobe.end = end
  if index == repeat.original.first {
    lobe.begins_phrase = true
    if index == 0 or not lobe.turn.joins(entry, lobe.edge) {
      lobe.turn = turns.joining(entry, lobe.edge)[0]
    }
  }

  lobe
}

// A copy is the same footwork as its original, begins a phrase, and is entered by a turn that
// joins.
spec fn is_copied(now: Lobe, entry: Edge, tracing: Tracing, repeat: Repeat, added: Int) -> Bool {
  Stretch { first, end } = repeat.original
  (earlier_copies, step) = (added / (end - first), added % (end - first))
  was = tracing.lobes[first + step]
  is_swapped = repeat.feet == :alternate and earlier_copies % 2 == 0
  (now.edge.foot != was.edge.foot) == is_swapped
    and now.edge.direction == was.edge.direction
    and now.edge.side() == was.edge.side()
    and now.sweep == was.sweep
    and now.counts == was.counts
    and now.reminder == (if is_swapped { was.reminder.mirrored() } else { was.reminder })
    and now.phrase_name == (if is_swapped { was.phrase_name.mirrored() } else { was.phrase_name })
    and now.begins_phrase == (step == 0 or was.begins_phrase)
    and (step > 0 or now.turn.joins(entry, now.edge))
    and if step > 0 or (first > 0 and was.turn.joins(entry, now.edge)) { now.turn == was.turn }
}

// Tells the coach what a repeat has added, and by which turns if they had to be chosen for her.
pub fn report(longer: Tracing, repeat: Repeat) -> Text {
  added = "Added {repeat.copies.with_noun("copy", "copies")}"

  // Each copy after the first follows another in the same way, so those all have the same turn.
  first = longer.lobes[longer.lobes.size - repeat.copies * repeat.steps()].turn
  later = longer.lobes[longer.lobes.size - repeat.steps()].turn
  if first != later {
    others = if repeat.copies == 2 { "second" } else { "rest" }
    return "{added}. The first is joined by {one_of(first)}, and the {others} by {one_of(later)}."
  }

  is_originals = repeat.original.first > 0 and first == longer.lobes[repeat.original.first].turn
  if is_originals { "{added}." } else { "{added}, joined by {one_of(first)}." }
}

fn one_of(turn: Turn) -> Text {
  "{if turn == :edge_change { "an" } else { "a" }} {turn.label.lower_ascii()}"
}

pub fn NoRoom.in_words(self) -> Text {
  reason = match @obstacle {
    :misfit(fault) => "That would {fault.outcome}."
    :step_limit => "A sequence can have at most {most_steps_per_sequence} steps."
  }

  room = if @would_fit == 0 { "No copies" } else { "Only {@would_fit.with_noun("copy", "copies")}" }
  "Nothing was added. {reason} {room} would fit."
}
