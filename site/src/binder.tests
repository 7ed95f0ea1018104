fn binder_of(titles: [Str], open_at: Int) -> Binder {
  var made = Binder(Sequence { ..Sequence.blank(), title: titles[0] })
  for title in titles[1..] { made.add(Sequence { ..Sequence.blank(), title }) }
  made.open(open_at)
  made
}

test "a sequence is found again after those before it have come or gone" {
  earlier = binder_of(["a", "b", "c"], 1)
  expect binder_of(["b", "c"], 1).find_again(earlier) == 0
  expect binder_of(["d", "a", "b", "c"], 1).find_again(earlier) == 2
}

test "an exact copy isn't taken for a sequence that has gone or moved" {
  expect binder_of(["a"], 0).find_again(binder_of(["a", "a"], each(0, 1))) is none
  expect binder_of(["a", "c", "a"], 0).find_again(binder_of(["b", "a", "c", "a"], 3)) is none
}
