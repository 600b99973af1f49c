import ../share/drum { Lots }

type FewLots = Int where 1 <= it <= 400

// The slow and obvious way, which follows every order in which the lots could come out.
fn chance_by_every_order(own: Int, others: [Int], visits: Int) -> F64 {
  if visits == 0 { return 0.0 }
  total = F64(own + others.sum())
  var chance = F64(own) / total
  for i, lots in others {
    rest = others[..i] + others[i + 1..]
    chance += F64(lots) / total * chance_by_every_order(own, rest, visits - 1)
  }

  chance
}

test "the chance is the sum over every order" (own: FewLots, drawn: List<FewLots>) {
  others = drawn[..min(drawn.size, 8)].map(lots => Int(lots))
  visits = drum.visits_for(others.size + 1)
  expect (of_visit(own, others, visits) - chance_by_every_order(own, others, visits)).abs() < 1e-6
}

test "in a large group of equals, each has one chance in three" {
  expect (of_visit(2, List.filled(149, 2), 50) - 1.0 / 3.0).abs() < 1e-6
}

test "a sum that's exactly a half rounds up, even after forty years of rounds" {
  quarter = of_visit(1, [1, 2], 1)
  expect quarter < 0.25 and sum_as_text(quarter) == "0.3"
  expect sum_as_text(List.filled(481, quarter).sum()) == "120.3"
  expect sum_as_text(0.2499) == "0.2"
}

// A count's standard deviation is at most 32 here, so 130 is four of them.
test "kitchens are drawn as often as they're told to expect" {
  lots: List<Lots> = [1, 9, 2, 5, 1]
  var times_drawn = List.filled(lots.size, 0)
  for round in 0..4_000 {
    for pull in drum.draw("seed {round}", lots) { times_drawn[pull.position] += 1 }
  }

  for i, own in lots {
    others = (lots[..i] + lots[i + 1..]).map(it => Int(it))
    expect (F64(times_drawn[i]) - 4_000.0 * of_visit(own, others, 2)).abs() < 130.0
  }
}
