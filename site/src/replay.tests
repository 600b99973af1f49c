import time { Date }

// The seed "abc" draws the third, the sixth and the first of these (share/drum.tests).
fn round_with(visited: [Text], lots: [drum.Lots] = [3, 1, 4, 1, 5, 9, 2]) -> Opened {
  Opened {
    seed: "abc",
    holdings: List.filled_by(lots.size, i => Holding {
      kitchen_id: "{i + 1}",
      kitchen: "Kitchen {i + 1}",
      lots: lots[i],
      first_lot: 0,
      conflicts: 0,
    }),
    visits: visited.map(kitchen_id => PastVisit {
      kitchen_id,
      visitor: "Someone",
      visited_on: Date { year: 2027, month: 3, day: 1 },
      findings: 0,
      handovers: [],
      may_read: false,
    }),
  }
}

const seal = "b9f189faeb5b9fcf17843aa28403d44889f634bdba62b149f9b556c3d208f777"

test "an honest round checks out" {
  replay = of(seal, round_with(["1", "3", "6"]))
  expect replay.seal_matches and replay.visits_match
  expect replay.steps.map(step => copy step.holding.kitchen_id) == ["3", "6", "1"]
}

test "a visit that was swapped, added or dropped is noticed" {
  expect not of(seal, round_with(["1", "3", "7"])).visits_match
  expect not of(seal, round_with(["1", "3", "6", "7"])).visits_match
  expect not of(seal, round_with(["1", "3"])).visits_match
}

test "a seed or a lot that was changed after the draw is noticed" {
  expect not of(seal, Opened { ..round_with(["1", "3", "6"]), seed: "abd" }).seal_matches
  expect not of(seal, round_with(["1", "3", "6"], [3, 1, 4, 1, 5, 9, 3])).seal_matches
}
