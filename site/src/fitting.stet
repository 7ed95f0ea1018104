// Puts a chain of joints, whose exact places are known, on the rink's whole decimeters.
import ./boards { beyond_boards, is_on_ice }
import ./point { Point }
import ./rink { Across, Along, Spot }
import ./tracing { are_apart, shortest_lobe }

// Arithmetic can be out by this much, which mustn't refuse a joint that's just at a limit.
const noise = 0.000001

pub table Fault | outcome: Str {
  off_ice       | "put a joint off the ice"
  too_short     | "leave a lobe's ends under 2 m apart"
}

// `index` is the first lobe at fault. The start counts as part of the first lobe.
pub data Misfit { index: Int, fault: Fault }

// Each joint goes to its nearest spot, unless that would leave a lobe too short or is off the ice.
// Then it takes another, which is still under a decimeter from its exact place.
pub fn fitted(exact: [Point]) -> List<Spot> {
  claim if succeeds { result.size == exact.size }

  var spots = List<Spot>()
  for choices in reverse choices_for(exact) {
    usable = choices.first_where(spot => spots.last() is not some(next) or are_apart(spot, next))
    spots.push(usable else panic("each choice can be reached from one of those before it"))
  }

  spots.reversed()
}

// For each joint, the spots round it that can be reached by a chain of lobes that are long enough.
fn choices_for(exact: [Point]) -> List<List<Spot>> {
  var all = List<List<Spot>>()
  for joint, point in exact {
    index = max(joint - 1, 0)
    var choices = spots_round(point)
    if beyond_boards(point) > noise or choices.is_empty() { fail Misfit { index, fault: :off_ice } }
    if all.last() is some(before) {
      choices.retain(spot => before.any(from => are_apart(from, spot)))
      if exact[index].distance_to(point) < F64(shortest_lobe) - noise or choices.is_empty() {
        fail Misfit { index, fault: :too_short }
      }
    }

    all.push(choices)
  }

  all
}

// The spots on the ice that are under a decimeter from a point, with the nearest first.
fn spots_round(point: Point) -> List<Spot> {
  var spots = List<Spot>()
  for x in either_side(point.x).filter_map(it => Along.of(it)) {
    for y in either_side(point.y).filter_map(it => Across.of(it)) {
      at = Point.at(Spot { x, y })
      if is_on_ice(at) and at.distance_to(point) < 1.0 - noise { spots.push(Spot { x, y }) }
    }
  }

  spots.sort_with((a, b) => Point.at(a).distance_to(point) < Point.at(b).distance_to(point))
  spots
}

fn either_side(number: F64) -> List<Int> {
  [number.floor(), number.floor() + 1.0].filter_map(whole => whole.to_int())
}
