import ./helpers { straight }
import ./turns { Turn }

fn lines_between(before: Str, turn: Turn, after: Str) -> List<Text> {
  drawn = straight([(:step, before), (turn, after)])
  lines = [next_line(drawn, 1), from_line(drawn, 1)].filter_map(line => line)
  expect lines.all(line => (line.role == :broken_seam) == line.text.contains("✗"))
  lines.map(line => line.text)
}

test "each line gives the turn's short name, and the edge on its far side" {
  expect lines_between("RBI", :choctaw, "LFO") == ["next: choctaw to LFO", "from RBI by choctaw"]
  expect lines_between("LFO", :cross_roll, "RFO") == ["next: x-roll to RFO", "from LFO by x-roll"]
}

test "a plain step goes without saying" {
  expect lines_between("RFO", :step, "LFO") == ["next: LFO", "from RFO"]
}

test "a turn that can't join is named and marked, even if it's a plain step" {
  expect lines_between("RBI", :three, "LFO") == ["next: ✗ three to LFO", "from RBI by ✗ three"]
  expect lines_between("RFO", :step, "RFI") == ["next: ✗ step to RFI", "from RFO by ✗ step"]
}

test "nothing comes before the first step, whatever its turn, or after the last" {
  drawn = straight([(:rocker, "LFO")])
  expect from_line(drawn, 0) is none and next_line(drawn, 1) is none
}
