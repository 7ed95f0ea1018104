import ./helpers { edge_of }

fn between(entry: Str, exit: Str) -> List<Turn> { joining(edge_of(entry), edge_of(exit)) }

test "the turns that lead from a left forward outside edge to each of the eight" {
  expect between("LFO", "LFO") == [:loop_turn, :twizzle]
  expect between("LFO", "LFI") == [:edge_change]
  expect between("LFO", "LBO") == [:rocker, :counter]
  expect between("LFO", "LBI") == [:three, :bracket, :twizzle]
  expect between("LFO", "RFO") == [:step, :cross_roll]
  expect between("LFO", "RFI") == [:step, :crossover, :chasse]
  expect between("LFO", "RBO") == [:mohawk]
  expect between("LFO", "RBI") == [:choctaw]
}

test "an objection names the edge that the turn would come out on" {
  expect Turn.three.objection(edge_of("LFO"), edge_of("LBO"))
    == "Three turn from LFO comes out on LBI, not LBO."
  expect Turn.cross_roll.objection(edge_of("LFI"), edge_of("RFI"))
    == "Cross roll needs an outside edge to start from, not LFI."
}
