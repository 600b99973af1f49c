// The lottery itself. The server draws with this, and a member's browser runs the same code to
// check a finished round.
import codec
import sha256

// With two kitchens, whoever wasn't asked to visit would know that they'd been drawn.
pub const fewest_kitchens = 3

// What one kitchen holds in the drum. No kitchen can hold none.
pub type Lots = Int where it >= 1

// One pull from the drum: which lot came out, of how many, and the position of the kitchen that
// held it. Lots are numbered from 1, through the kitchens that are still in the drum.
pub data Pull { lot: Int, out_of: Int, position: Size }

// One kitchen in three is visited, rounded up. Nobody gets to choose the number.
pub fn visits_for(kitchens: Size) -> Size {
  claim kitchens <= 3 * result < kitchens + 3

  // Ruling the others out never leaves a kitchen certain that it has been drawn.
  claim if kitchens >= fewest_kitchens { 1 <= result and 2 * result <= kitchens }

  (kitchens + 2) / 3
}

// Pulls a lot for each visit. A drawn kitchen's other lots then leave the drum.
pub fn draw(seed: Str, drum: [Lots]) -> List<Pull> {
  claim result.size == visits_for(drum.size)
  claim every pull in result { pull.position < drum.size }
  claim every i in 0..result.size {
    every j in 0..i { result[i].position != result[j].position }
  }

  var left = drum.map(lots => Int(lots)), pulls = List<Pull>()
  for number in 1..=visits_for(drum.size) {
    invariant every pull in pulls { pull.position < left.size and left[pull.position] == 0 }

    out_of = left.sum()
    lot = 1 + chance_number(seed, number) % out_of
    position = holder_of(lot, left)
    pulls.push(Pull { lot, out_of, position })
    left[position] = 0
  }

  pulls
}

// The position of the kitchen that holds this lot.
fn holder_of(lot: Int, drum: [Int]) -> Size {
  require lot >= 1

  // So each kitchen wins on exactly as many numbers as it has lots.
  claim result < drum.size and drum[..result].sum() < lot <= drum[..result].sum() + drum[result]

  var passed = 0
  for position, lots in drum {
    if lot <= passed + lots { return position }
    passed += lots
  }

  panic("the lot isn't in the drum")
}

// The first 12 hex digits of the SHA-256 of "SEED NUMBER", which anyone can work out once the seed
// is published. With so many digits, taking a remainder favors no lot by a measurable amount.
fn chance_number(seed: Str, number: Int) -> Int {
  digest("{seed} {number}")[..12].parse_digits(16) else panic("a digest is in hex")
}

// Published when a round is drawn. It gives nothing away, but no other seed or lots will match it.
pub fn seal(seed: Str, drum: [Lots]) -> Text {
  digest("{seed} {drum.map(lots => "{lots}").join(",")}")
}

fn digest(text: Str) -> Text { codec.hex(sha256.sha256(text)) }
