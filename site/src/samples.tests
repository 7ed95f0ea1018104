import ./arc { arc_of }
import ./point { normal_angle }

test "every sample can be skated, and each lobe flows into the next" {
  for sequence in all() {
    drawn = sequence.tracing
    expect drawn.broken_turns().is_empty()
    for i in 1..drawn.lobes.size {
      corner = arc_of(drawn, i).heading(0.0) - arc_of(drawn, i - 1).heading(1.0)
      expect normal_angle(corner).abs() < 3.0
    }
  }
}
