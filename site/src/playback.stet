// Skates through the sequence in time with its counts, so that a coach can see how it moves.
import ./arc { arc_of }
import ./desk
import ./phrases { panel_stretches }
import ./point { Point }
import ./tracing { Tracing }

// That's 120 counts a minute.
const ms_per_count = 500.0

// `count` is what's being said aloud.
pub data Pose { at: Point, facing: F64, count: Int }

pub var is_playing = false
var counts_done = 0.0

pub live pose: Pose? = if @is_playing {
  pose_after(desk.current.tracing, @counts_done)
} else {
  none
}

pub fn toggle() {
  @is_playing = not @is_playing
  @counts_done = 0.0
}

task skate {
  run while @is_playing

  var last_frame = await Window.next_frame()
  while @pose is not none {
    now = await Window.next_frame()

    // A hidden tab gets no frames, and the skater should wait for it.
    @counts_done += min(now - last_frame, 250.0) / ms_per_count
    last_frame = now
  }

  @is_playing = false
}

// Returns none once the sequence is over.
fn pose_after(drawn: Tracing, counts: F64) -> Pose? {
  var lobe_start = 0
  for stretch in panel_stretches(drawn) {
    phrase_start = lobe_start - stretch.counts_before(drawn)
    for index in stretch.first..stretch.end {
      lobe = drawn.lobes[index]
      part = (counts - F64(lobe_start)) / F64(lobe.counts)
      lobe_start += lobe.counts
      if part >= 1.0 { continue }
      path = arc_of(drawn, index)
      facing = path.heading(part) + if lobe.edge.direction == :backward { 180.0 } else { 0.0 }
      return Pose {
        at: path.point(part),
        facing,
        count: counts.to_int_clamped() - phrase_start + 1,
      }
    }
  }

  none
}
