// Tries every person in every seat, in turn.
fn can_seat_the_rest(fits: [List<Bool>], seated: List<Int>) -> Bool {
  if seated.size == fits.size { return true }
  for person, is_fit in fits[seated.size] {
    if is_fit and not seated.has(person) and can_seat_the_rest(fits, seated + [person]) {
      return true
    }
  }

  false
}

test "the only driver gives up the first seat to drive" {
  expect find([[true, true], [true, false]], 2) is some(seating) and seating == [1, 0]
}

test "one person who fits every seat fills only one" {
  expect find([[true, false], [true, false]], 2) is none
}

test "every grid of four seats and four people agrees with trying each seating" {
  for bits in 0..1 << 16 {
    fits = List.filled_by(4, seat => {
      List.filled_by(4, person => ((bits >> (4 * seat + person)) & 1) == 1)
    })

    found = find(fits, 4)
    expect (found is not none) == can_seat_the_rest(fits, [])
    if found is some(seating) {
      expect Set.of(seating).size == 4
      for seat, person in seating { expect fits[seat][person] }
    }
  }
}
