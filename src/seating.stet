// Gives each seat a different person who fits it, if that can be done. People and seats are known
// here only by their positions, and `fits[seat][person]` says whether that person may take that
// seat.
part proofs/seating

// Whether `seating`, which lists the person in each seat, is a full crew.
pub spec fn is_seating(fits: [List<Bool>], seating: [Int]) -> Bool {
  seating.size == fits.size
    and (every seat, person in seating { 0 <= person < fits[seat].size and fits[seat][person] })
    and every a in 0..seating.size {
      every b in 0..a { seating[a] != seating[b] }
    }
}

const nobody = -1

// Returns the person in each seat, or none if there's no way to fill them all.
pub fn find(fits: [List<Bool>], people: Size) -> List<Int>? {
  proved require every row in fits { row.size == people }
  claim if result is some(found) { is_seating(fits, found) }
  claim if result is none {
    every other: List<Int> { not is_seating(fits, other) }
  }

  var seating = List.filled(fits.size, nobody)
  for seat in 0..fits.size {
    invariant every at, person in seating { (person != nobody) == (at < seat) }

    var asked = List.filled(people, false)
    if not fill(fits, seat, edit seating, edit asked) {
      prove every other: List<Int> { not is_seating(fits, other) } by {
        too_few_to_go_round(fits, seating, seat, asked, other)
      }

      return none
    }
  }

  seating
}

// Finds someone for `seat` who hasn't been asked yet. That may be someone who already has a seat,
// if another person can be found for theirs. This is Kuhn's search for an augmenting path.
fn fill(fits: [List<Bool>], seat: Int, edit seating: List<Int>, edit asked: List<Bool>) -> Bool {
  proved require is_partial_seating(fits, asked.size, seating) and 0 <= seat < fits.size
  claim has_grown(old asked, asked) and is_partial_seating(fits, asked.size, seating)
  claim if result { has_moved(old seating, seating, seat, old asked) }
  claim if not result { seating == old seating and has_asked_all(fits[seat], asked) }
  claim if not result { is_dead_end(fits, seating, old asked, asked) }
  claim terminates
  decreases asked.count(is_asked => not is_asked)

  for person in 0..asked.size {
    invariant has_grown(old asked, asked) and seating == old seating

    if asked[person] or not fits[seat][person] { continue }
    asked[person] = true
    if seating.find(person) is some(held) {
      // allow(deep-input): each level is about a different seat, and a call has at most 60.
      if not fill(fits, held, edit seating, edit asked) { continue }
    }

    seating[seat] = person
    return true
  }

  false
}
