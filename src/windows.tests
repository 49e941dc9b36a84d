fn window(start: Second, end: Second) -> Window { Window { start, end } }

test "an overlap of one second is a stretch of its own" {
  expect stretches(window(0, 20), [window(10, 20), window(0, 11)])
    == [window(0, 10), window(10, 11), window(11, 20)]
}

test "windows that only touch don't overlap" {
  expect stretches(window(0, 20), [window(0, 10), window(10, 20)])
    == [window(0, 10), window(10, 20)]
  expect window(0, 10).overlap(window(10, 20)) is none
  expect window(0, 11).overlap(window(10, 20)) == window(10, 11)
}

test "a window holds its start and not its end" {
  expect [4, 5, 6, 7].map(second => window(5, 7).has(second)) == [false, true, true, false]
}

test "gaps are stretches too, and repeated windows add none" {
  expect stretches(window(0, 9), []) == [window(0, 9)]
  expect stretches(window(0, 9), [window(3, 5), window(3, 5), window(-5, 50)])
    == [window(0, 3), window(3, 5), window(5, 9)]
}

test "the span runs from the first start to the last end" {
  expect span_of([window(5, 6), window(1, 3), window(2, 9)]) == window(1, 9)
  expect span_of([]) is none
}

test "windows that touch or overlap are joined, and a gap of one second keeps them apart" {
  expect joined([window(11, 20), window(5, 10), window(0, 5), window(12, 13), window(19, 21)])
    == [window(0, 10), window(11, 21)]
  expect joined([]).is_empty()
}
