// Sequences to try, or to start from.
import ./edges { Curve, Edge, Foot }
import ./rink { Spot }
import ./sequence { Sequence }
import ./tracing { Counts, Lobe, Sweep, Tracing }
import ./turns { Turn }
import ./words { Words }

pub fn all() -> List<Sequence> { [serpentine(), waltz_eight(), swing_rolls()] }

pub fn serpentine() -> Sequence {
  sample("Serpentine steps", :left, Spot { x: -250, y: 85 }, [
    step(:step, -257, 5, 70, phrase: "Opening", reminder: "left arm leads"),
    step(:cross_roll, -224, -84, 120, counts: 4),
    step(:three, -152, -50, 70, reminder: "check the shoulders"),
    step(:choctaw, -72, -43, 110, counts: 3, phrase: "Center ice", reminder: "bend, then rise"),
    step(:rocker, 8, -14, 140, counts: 4, reminder: "look right, hold it"),
    step(:crossover, -17, 40, 50, counts: 1),
    step(:edge_change, 17, 112, 150, counts: 3, phrase: "To the judges"),
    step(:mohawk, 74, 64, 60, reminder: "chin up and smile"),
    step(:counter, 159, 57, 130, counts: 3),
    step(:choctaw, 244, 50, 130, phrase: "Finish"),
    step(:twizzle, 241, -25, 45, reminder: "arms in tight"),
    step(:bracket, 157, -69, 75, counts: 4, reminder: "stretch the free leg"),
  ])
}

pub fn waltz_eight() -> Sequence {
  sample("Waltz eight", :right, Spot { x: 0, y: 0 }, [
    step(:step, 120, -69, 120, counts: 3, curve: :clockwise, phrase: "First circle"),
    step(:three, 160, 0, 60, counts: 3, reminder: "turn on four"),
    step(:step, 94, 79, 80, counts: 6, curve: :clockwise, reminder: "free foot in front"),
    step(:mohawk, 0, 0, 100, counts: 6, reminder: "back to the center"),
    step(:step, -120, -69, 120, counts: 3, phrase: "Second circle"),
    step(:three, -160, 0, 60, counts: 3, reminder: "turn on four"),
    step(:step, -94, 79, 80, counts: 6),
    step(:mohawk, 0, 0, 100, counts: 6, reminder: "close the circle"),
  ])
}

pub fn swing_rolls() -> Sequence {
  sample("Swing rolls", :right, Spot { x: -255, y: 0 }, [
    step(:step, -170, 0, 170, counts: 4, curve: :clockwise, phrase: "Outside"),
    step(:cross_roll, -85, 0, 170, counts: 4, reminder: "swing from the hip"),
    step(:cross_roll, 0, 0, 170, counts: 4),
    step(:edge_change, 85, 0, 170, counts: 4, phrase: "Inside", reminder: "left arm in front"),
    step(:step, 170, 0, 170, counts: 4, curve: :clockwise),
    step(:step, 255, 0, 170, counts: 4, reminder: "finish tall"),
  ])
}

// A sample only gives its turns, and the feet and directions follow from those. `curve` is for a
// turn that may curve either way.
data Step {
  turn: Turn,
  end: Spot,
  sweep: Sweep,
  counts: Counts,
  curve: Curve,
  phrase: Text,
  reminder: Text,
}

fn step(
  turn: Turn,
  x: rink.Along,
  y: rink.Across,
  sweep: Sweep,
  counts: Counts = 2,
  curve: Curve = :counterclockwise,
  phrase: Str = "",
  reminder: Str = "",
) -> Step {
  Step { turn, end: Spot { x, y }, sweep, counts, curve, phrase, reminder }
}

fn sample(title: Str, foot: Foot, start: Spot, steps: [Step]) -> Sequence {
  var lobes = List<Lobe>()
  for next in steps {
    lobes.push(Lobe {
      turn: next.turn,
      edge: match lobes.last() {
        some(last) => next.turn.exit(last.edge, next.curve)
        none => Edge { foot, direction: :forward, curve: next.curve }
      },
      end: next.end,
      sweep: next.sweep,
      counts: next.counts,
      reminder: Words(next.reminder),
      begins_phrase: not next.phrase.is_empty(),
      phrase_name: Words(next.phrase),
    })
  }

  Sequence { title, tracing: Tracing.of(start, lobes) else panic("a sample's lobe is too short") }
}
