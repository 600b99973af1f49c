// A kitchen's chance of being drawn in a round.

// The chance that a kitchen with `own` lots is among the first `visits` to come out of a drum in
// which the other kitchens hold `others`.
//
// Adding up every order in which they could come out would take too long. But the order is the same
// as in a race in which each lot rings at a random time, and a kitchen is out once any of its lots
// has rung. So this adds up, over time, the chance that the kitchen rings just then and that fewer
// than `visits` others already have. Time is stepped by a ratio, which suits a drum of any size.
//
// The race is only followed from just after its start, so the answer is about a billionth short.
pub fn of_visit(own: Int, others: [Int], visits: Size) -> F64 {
  var chance = 0.0, time = negligible / F64(own)
  while F64(own) * time < -negligible.ln() {
    rings_now = F64(own) * time * (-F64(own) * time).exp() * step
    chance += rings_now * chance_of_fewer_than(visits, others, time)
    time *= step.exp()
  }

  chance
}

// A sum of chances to one decimal place, where a half rounds up. Their shortfall would round a sum
// such as 0.75 down, so this first makes up for it.
pub fn sum_as_text(sum: F64) -> Text { (sum + shortfall_allowance).to_fixed(1) }

// Enough for a sum of several hundred chances.
const shortfall_allowance = 1e-6

const negligible = 1e-9
const step = 0.05

// The chance that fewer than `limit` of these kitchens have rung by `time`.
fn chance_of_fewer_than(limit: Size, kitchens: [Int], time: F64) -> F64 {
  var exactly = List.filled_by(limit, count => if count == 0 { 1.0 } else { 0.0 })
  for lots in kitchens {
    is_silent = (-F64(lots) * time).exp()
    for count in reverse 0..limit {
      one_fewer = if count == 0 { 0.0 } else { exactly[count - 1] }
      exactly[count] = exactly[count] * is_silent + one_fewer * (1.0 - is_silent)
    }
  }

  exactly.sum()
}
