import ./count { Count }
import ./helpers { contest_of }

test "the last seat's margin is between the weakest winner and the strongest loser" {
  count = Count(contest_of(4, 2, [(7, "A"), (9, "B"), (1, "C"), (3, "D")]))
  margin = margin_of(count.latest(), count.quota) else panic("there is a margin")
  expect margin == :last_seat(0, 3) and margin.gap(count.latest(), count.quota) == 4000
}

test "with two surpluses, the margin is between them" {
  count = Count(contest_of(4, 3, [(7, "A"), (9, "B"), (2, "C"), (1, "D")]))
  margin = margin_of(count.latest(), count.quota) else panic("there is a margin")
  expect margin == :surpluses(1, 0) and margin.gap(count.latest(), count.quota) == 2000
}
