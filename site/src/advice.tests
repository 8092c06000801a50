import ./helpers { contest_of }

fn count_of(a: Int, b: Int, c: Int) -> Count {
  Count.complete(contest_of(3, 1, [(a, "A"), (b, "B"), (c, "C")]))
}

test "a recount that only stops sooner or later is said to keep the order" {
  names: List<Text> = ["A", "B", "C"]
  same = "Neither the order of elimination nor the seat changes."
  expect comparison(count_of(5, 3, 2), count_of(4, 3, 2), names) == same
  expect comparison(count_of(5, 3, 2), count_of(6, 3, 2), names)
    == "{same} The count ends without eliminating C and B."
  expect comparison(count_of(6, 3, 2), count_of(5, 3, 2), names)
    == "{same} The count goes on to eliminate C then B."
  expect comparison(count_of(5, 3, 2), count_of(5, 2, 3), names)
    == "The order of elimination changes from C then B to B then C. No seat changes."
}
