// These answers come from a separate script that follows the procedure on a finished round's page.
test "a known seed gives the known pulls and seal" {
  drum: List<Lots> = [3, 1, 4, 1, 5, 9, 2]
  expect draw("abc", drum) == [
    Pull { lot: 5, out_of: 25, position: 2 },
    Pull { lot: 11, out_of: 21, position: 5 },
    Pull { lot: 1, out_of: 12, position: 0 },
  ]
  expect seal("abc", drum) == "b9f189faeb5b9fcf17843aa28403d44889f634bdba62b149f9b556c3d208f777"
}

test "each kitchen holds as many numbers as it has lots" {
  expect [1, 2, 3, 4, 5, 6].map(lot => holder_of(lot, [2, 0, 1, 3])) == [0, 0, 2, 3, 3, 3]
}

expect [3, 4, 6, 7, 12].map(kitchens => visits_for(Size(kitchens))) == [1, 2, 2, 3, 4]
