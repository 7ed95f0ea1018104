import random
import ./boards { beyond_boards, is_on_ice }
import ./helpers { flowing, lengthy }
import ./samples

test "ninety turns of one degree come to the same as one of ninety" {
  smaller = Pattern(samples.waltz_eight().tracing).placed(:resize(0.75))
  var turned = smaller
  for _ in 0..90 { turned = turned.placed(:turn(1.0)) }
  for joint, exact in smaller.joints_after(:turn(90.0)) {
    expect Point.at(turned.tracing.joint(joint)).distance_to(exact) < 0.71
  }

  expect Point.at(turned.tracing.joint(1)) == Point(52.0, 90.0)
  expect Point.at(turned.tracing.joint(2)) == Point(0.0, 120.0)
}

test "a run of placings that cancel out gives back the very tracing" {
  drawn = each(samples.all()).tracing
  var pattern = Pattern(drawn)
  for placing in [Placing.resize(0.4), :turn(7.0), :turn(-7.0), :resize(2.5)] {
    pattern = pattern.placed(placing)
  }

  expect pattern.tracing == drawn
}

test "a sequence that's over 200 steps can be placed" {
  moved = Pattern(lengthy(205)).placed(:move(Point(3.0, -1.0))).tracing
  expect moved.lobes.size == 205 and Point.at(moved.start) == Point(-247.0, -61.0)
}

// All of a run's placings, as one. This works from the first tracing, by bearing and distance.
data Total { shift: Point = Point(0.0, 0.0), degrees: F64 = 0.0, factor: F64 = 1.0 }

fn Total.joints_of(self, drawn: Tracing) -> List<Point> {
  start = Point.at(drawn.start)
  List.filled_by(drawn.lobes.size + 1, i => {
    joint = Point.at(drawn.joint(i))
    start.plus(@shift).moved(start.angle_to(joint) + @degrees, start.distance_to(joint) * @factor)
  })
}

fn is_at_fault(joints: [Point], index: Int, margin: F64) -> Bool {
  joints[index..index + 2].any(joint => beyond_boards(joint) > -margin / 5.0)
    or joints[index].distance_to(joints[index + 1]) < 20.0 + margin
}

test "through any run, each joint is within 0.1 m, and just what doesn't fit is refused" (
  seed: u32,
) {
  drawn = flowing(seed, 8)
  var rng = random.new(seed), pattern = Pattern(drawn), total = Total {}
  for _ in 0..100 {
    offset = Point(F64(rng.between(-30, 30)), F64(rng.between(-30, 30)))
    (degrees, factor) = (F64(rng.between(-40, 40)), F64(rng.between(70, 140)) / 100.0)
    (placing, next) = [
      (Placing.move(offset), Total { ..total, shift: total.shift.plus(offset) }),
      (Placing.turn(degrees), Total { ..total, degrees: total.degrees + degrees }),
      (Placing.resize(factor), Total { ..total, factor: total.factor * factor }),
    ][rng.below(3)]

    exact = next.joints_of(drawn)
    pattern = pattern.placed(placing) catch misfit {
      // Rounding may refuse a lobe that's under 2.1 m, or a joint within 2 cm of the boards.
      expect is_at_fault(exact, misfit.index, 1.0)
      for index in 0..misfit.index { expect not is_at_fault(exact, index, -0.001) }
      continue
    }

    total = next
    for index in 0..drawn.lobes.size { expect not is_at_fault(exact, index, -0.001) }
    for i, joint in exact {
      spot = Point.at(pattern.tracing.joint(i))
      expect spot.distance_to(joint) <= 1.0 and is_on_ice(spot)
    }
  }
}
