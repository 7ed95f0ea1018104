import ./boards { beyond_boards, is_on_ice }
import ./helpers { chained, flowing, lengthy }
import ./phrases { phrase_at }
import ./samples

fn repeat_of_all(drawn: Tracing, copies: Copies, feet: Feet) -> Repeat {
  Repeat { original: Stretch.whole(drawn), copies, feet }
}

test "a refusal counts the copies that fit, whether the ice or the limit runs out first" {
  (eight, rolls) = (samples.waltz_eight().tracing, samples.swing_rolls().tracing)
  roll = chained(rolls.start, rolls.lobes[..1])
  copies = each(25, 300, Int.max_value())
  expect repeated(roll, repeat_of_all(roll, copies, :alternate)) fails NoRoom {
    obstacle: :misfit(:off_ice),
    would_fit: 5,
  }

  expect repeated(eight, repeat_of_all(eight, copies, :same)) fails NoRoom {
    obstacle: :step_limit,
    would_fit: 24,
  }
}

test "a sequence of 200 steps or more takes no copy" {
  one_step = Repeat { original: Stretch { first: 1, end: 2 }, copies: 1, feet: :same }
  expect repeated(lengthy(each(200, 205)), one_step) fails NoRoom {
    obstacle: :step_limit,
    would_fit: 0,
  }
}

// Skates the copies a lobe at a time, by each one's length, its depth and the corner before it.
fn skated(drawn: Tracing, repeat: Repeat) -> List<Point> {
  last = arc_of(drawn, drawn.lobes.size - 1)
  var at = last.to, heading = last.heading(1.0), ends = List<Point>(), hand = 1.0
  for _ in 0..repeat.copies {
    if repeat.feet == :alternate { hand = -hand }
    for index in repeat.original.first..repeat.original.end {
      lobe = arc_of(drawn, index)
      if index > repeat.original.first {
        heading += hand * (lobe.heading(0.0) - arc_of(drawn, index - 1).heading(1.0))
      }

      bend = hand * (if lobe.curve == :clockwise { lobe.sweep } else { -lobe.sweep })
      at = at.moved(heading + bend / 2.0, lobe.from.distance_to(lobe.to))
      heading += bend
      ends.push(at)
    }
  }

  ends
}

fn expect_as_skated(drawn: Tracing, repeat: Repeat) {
  longer = repeated(drawn, repeat)
  for added, exact in skated(drawn, repeat) {
    (index, step) = (drawn.lobes.size + added, added % repeat.steps())
    end = Point.at(longer.lobes[index].end)
    expect end.distance_to(exact) <= 1.0 and is_on_ice(end)
    expect longer.is_broken_at(index)
      == (step > 0 and drawn.is_broken_at(repeat.original.first + step))
  }
}

test "copies go where a skater would take them, and are refused from the first that leaves the ice" {
  var accepted = 0
  for seed in 0..600 {
    drawn = flowing(seed, 1 + seed % 7)
    original = phrase_at(drawn, seed % drawn.lobes.size)
    repeat = Repeat { original, copies: 12, feet: Feet.all[seed / 7 % 2] }
    var fits = 12
    _ = repeated(drawn, repeat) catch refusal { fits = refusal.would_fit }

    // A corner's last 2 cm may go either way.
    ends = skated(drawn, repeat)
    [least, most] = [-0.2, 0.001].map(margin => {
      (ends.find_where(end => beyond_boards(end) > margin) else ends.size) / repeat.steps()
    }) else panic("there are two margins")

    expect least <= fits <= most
    if fits > 0 { expect_as_skated(drawn, Repeat { ..repeat, copies: fits }) }
    accepted += fits
  }

  expect 1000 < accepted < 6000
}

test "the last of 199 copies is as near its exact place as the first" {
  drawn = flowing(0, 1)
  lobe = Lobe { ..drawn.lobes[0], end: Spot { x: 31, y: 17 }, sweep: each(37, 101, 239) }
  curl = chained(Spot { x: 0, y: 0 }, [lobe])
  expect_as_skated(curl, repeat_of_all(curl, 199, :same))
}
