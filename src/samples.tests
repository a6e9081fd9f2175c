// Short ways to write a muster in a test.
import ./muster { CallSeat, HeldSkill, Muster, Person }
import ./spans { Span }

// A call that's paged at second 0, and closed at second 600.
pub fn call(seats: [CallSeat], people: [Person]) -> Muster {
  Muster { paged: 0, last: 599, cutoff: 1_800, seats, people }
}

pub fn seat(vehicle: Str, skills: [Str]) -> CallSeat {
  CallSeat { vehicle, name: "seat", skills: skills.map(skill => "{skill}") }
}

// Someone who stays once they've arrived, and whose qualifications never run out.
pub fn person(name: Str, arrives: Int, skills: [Str]) -> Person {
  qualifications = skills.map(skill => HeldSkill { skill, valid: Span { from: 0 } })
  Person { name, stays: [Span { from: arrives }], qualifications }
}
