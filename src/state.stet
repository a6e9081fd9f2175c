// The stored data, and the rules that every change to it has to pass.
import json { Json }
import time { Date }
import server/saved_state { Tx }
import server/store
import ./absences
import ./calls { Call, max_skills }
import ./clashes
import ./names { Name }
import ./spans { Span }

// What a member may do besides answering calls. One member may have several duties.
pub type Duty = chief | dispatch | training
pub Duty is Json

// A member's key is their name, which never changes and is never given to anyone else.
// Someone who leaves becomes inactive, so that past calls keep their crews.
pub data Member { account_id: Text, duties: List<Duty>, is_active: Bool = true }
pub data MemberIndexes { account: store.Index<Text> }

pub MemberIndexes is store.Indexes<Text, Member> {
  fn add_keys(edit self, _name: Text, member: Member) { @account.add_unique(member.account_id) }
}

// Whoever takes a seat needs all of its skills. Anyone can take one that has none.
pub data Seat is Json { name: Name, skills: Skills = [] }

pub type Skills = List<Name>
  where it.size <= 6 and names.are_different(it), "must be up to 6 different skills"

pub type Seats = List<Seat>
  where 1 <= it.size <= 10 and names.are_different(it.map(seat => seat.name)),
    "must be 1 to 10 seats with different names"

pub data Vehicle { seats: Seats }

// Both dates are days by the station's clock, and both count. With no last day, it never runs out.
pub data Qualification { skill: Name, valid_from: Date, valid_through: Date? = none }
  where not (valid_through is some(last) and last < valid_from),
    "valid_through can't be before valid_from"

pub Qualification is Json

pub const max_stays = 5

// When one member was at the station for one call, from their first stay to their latest.
pub data Stays { spans: List<Span> } where 1 <= spans.size <= max_stays and are_in_order(spans)

// Before version 2, a row was a member's only stay.
pub Stays is store.Row {
  version = 2
  fn upgrade(take old: Span) -> Stays { Stays { spans: [old] } }
}

// Whether each has ended by the time that the next begins.
pub fn are_in_order(stays: [Span]) -> Bool {
  for i in 1..stays.size {
    if not (stays[i - 1].until is some(left) and left <= stays[i].from) { return false }
  }

  true
}

// absences.stet explains `away`.
pub data CallIndexes { paged: store.Index<Int>, away: store.Index<(Int, Int)> }

pub CallIndexes is store.Indexes<Text, Call> {
  fn add_keys(edit self, _id: Text, call: Call) {
    @paged.add(call.paged)
    if call.time_away() is some(away) { @away.add((absences.length_group(away), away.from)) }
  }
}

pub const max_vehicles = 200

pub type State {
  pub members: store.Table<Text, Member, store.InMemory, MemberIndexes> = store.Table(),
  pub vehicles: store.Table<Text, Vehicle> = store.Table(max_rows: max_vehicles),
  pub qualifications: store.Table<(Text, Text), Qualification> = store.Table(),  // by member and id
  pub calls: store.Table<Text, Call, store.InMemory, CallIndexes> = store.Table(),

  // When each member was at the station for each call, by call and member.
  pub arrivals: store.Table<(Text, Text), Stays> = store.Table(),
}

pub State is store.Tables

// Returns the name of the member who has this account.
pub fn State.name_of(self, account_id: Str) -> Text? {
  (name, _) = try @members.find(it => it.account, account_id)
  name
}

pub fn State.stays_of(self, call_id: Str, member: Str) -> List<Span> {
  @arrivals.get((call_id, member))?.spans else []
}

pub fn State.has_duty(self, account_id: Str, duty: Duty) -> Bool {
  // The routes and the rules both call this, so only a claim would notice a mistake in it.
  claim if result {
    any name: Text {
      @members.row(name) is some(member)
        and member.account_id == account_id
        and member.is_active
        and member.duties.has(duty)
    }
  }

  @members.find(it => it.account, account_id) is some((_, member))
    and member.is_active
    and member.duties.has(duty)
}

pub const database = saved_state.Database<State>.new()

pub State is saved_state.Stored {
  keeps_members = true

  // This runs after every change, whichever route made it. If a rule is broken, nothing is saved.
  fn rules(before: State, after: State, edit tx: Tx) {
    // A new table won't compile until it's listed here. Give it a rule, or write `name: _`.
    State { members, vehicles, qualifications, calls, arrivals } = after

    names_stay = members.all_changes(before.members, (_, was, now) => {
      was is none or was?.account_id == now?.account_id
    })

    kept_names_stay = tx.keeps_rule("a name always means the same person", names_stay)
    proved require kept_names_stay

    // A chief who comes from the settings adds their own row.
    by_chief = members.all_changes(before.members, (_, was, now) => {
      before.has_duty(tx.user_id, :chief) or (was is none and now?.account_id == tx.user_id)
    })

    kept_by_chief = tx.keeps_rule("only a chief changes the roster", by_chief)
    proved require kept_by_chief

    fleet_by_chief =
      vehicles.all_changes(before.vehicles, (_, _, _) => before.has_duty(tx.user_id, :chief))
    kept_fleet_by_chief = tx.keeps_rule("only a chief changes the vehicles", fleet_by_chief)
    proved require kept_fleet_by_chief

    by_training = qualifications.all_changes(
      before.qualifications,
      (_, _, _) => before.has_duty(tx.user_id, :training),
    )
    kept_by_training = tx.keeps_rule("only a training officer changes qualifications", by_training)
    proved require kept_by_training

    by_dispatch =
      calls.all_changes(before.calls, (_, _, _) => before.has_duty(tx.user_id, :dispatch))
    kept_by_dispatch = tx.keeps_rule("only dispatch changes calls", by_dispatch)
    proved require kept_by_dispatch

    in_order = calls.all_changes(
      before.calls,
      (_, _, now) => not (now is some(call) and not call.is_in_order()),
    )
    kept_in_order = tx.keeps_rule("a call's events are in order", in_order)
    proved require kept_in_order

    has_vehicle = calls.all_new_values(before.calls, call => call.vehicles.size, count => count > 0)
    kept_has_vehicle = tx.keeps_rule("a call asks for a vehicle", has_vehicle)
    proved require kept_has_vehicle

    // A call from before this limit may be over it, and can still be corrected.
    few_skills = calls.all_changes(before.calls, (_, was, now) => {
      not (was is none and now is some(call) and call.skill_count() > max_skills)
    })

    kept_few_skills = tx.keeps_rule("a new call doesn't need too many skills", few_skills)
    proved require kept_few_skills

    no_clash = calls.all_changes(
      before.calls,
      (id, _, now) => not (now is some(call) and clashes.find(after, id, call) is not none),
    )
    kept_no_clash = tx.keeps_rule("nobody is on two vehicles at once", no_clash)
    proved require kept_no_clash

    trips_stay = calls.all_changes(before.calls, (_, was, now) => {
      not (was is some(earlier) and now is some(later) and loses_trip(earlier, later))
    })

    kept_trips_stay = tx.keeps_rule("a vehicle's later trip doesn't replace its first", trips_stay)
    proved require kept_trips_stay

    // A time from before these two limits may be beyond them, and stays until it's replaced.
    leaves_in_time = calls.all_changes(before.calls, (_, was, now) => {
      not (now is some(call) and adds_late_departure(was, call))
    })

    kept_leaves_in_time = tx.keeps_rule("a new departure is near its page", leaves_in_time)
    proved require kept_leaves_in_time

    comes_in_time = arrivals.all_changes(before.arrivals, ((id, member), was, now) => {
      not (calls.get(id) is some(call)
        and now is some(stays)
        and adds_stray_arrival(call, member, was, stays))
    })

    kept_comes_in_time = tx.keeps_rule("a new arrival is near its page", comes_in_time)
    proved require kept_comes_in_time

    own_arrival = arrivals.all_changes(before.arrivals, ((_, member), _, _) => {
      before.members.get(member)?.account_id == tx.user_id or before.has_duty(tx.user_id, :dispatch)
    })

    kept_own_arrival = tx.keeps_rule("only dispatch changes someone else's arrival", own_arrival)
    proved require kept_own_arrival

    has_call = arrivals.all_changes(
      before.arrivals,
      ((id, _), _, now) => now is none or calls.has(id),
    )
      and calls.all_changes(
        before.calls,
        (id, _, now) => now is not none or arrivals.count_under(id) == 0,
      )
    kept_has_call = tx.keeps_rule("an arrival belongs to a call", has_call)
    proved require kept_has_call

    stays_put = arrivals.all_changes(before.arrivals, ((_, member), was, now) => {
      not (was is some(earlier)
        and now is some(later)
        and skips_departure(before, member, earlier, later))
    })

    kept_stays_put = tx.keeps_rule("no arrival moves past its member's departure", stays_put)
    proved require kept_stays_put
  }
}

// Whether a vehicle had left and come back, and now only leaves once that trip was over.
fn loses_trip(was: Call, now: Call) -> Bool {
  for i, vehicle in was.vehicles {
    if vehicle.trip is some(first)
        and first.returned is some(back)
        and now.vehicles.get(i)?.trip is some(trip)
        and first.departed < back <= trip.departed {
      return true
    }
  }

  false
}

fn adds_late_departure(was: Call?, now: Call) -> Bool {
  for i, vehicle in now.vehicles {
    trip = vehicle.trip else continue
    is_new = was?.vehicles.get(i)?.trip?.departed != trip.departed
    if is_new and trip.departed - now.paged >= 24 * 3_600 { return true }
  }

  false
}

// A stay that begins with its member's departure has no new time.
fn adds_stray_arrival(call: Call, member: Str, was: Stays?, now: Stays) -> Bool {
  for i, stay in now.spans {
    is_new = was?.spans.get(i)?.from != stay.from
      and not call.trips().any(trip => trip.departed == stay.from and trip.crew.has(member))
    if is_new and not (-6 * 3_600 <= stay.from - call.paged < 24 * 3_600) { return true }
  }

  false
}

// Whether one of the stays began at or before one of the member's departures, and now begins after
// it.
fn skips_departure(state: State, member: Str, was: Stays, now: Stays) -> Bool {
  for i, stay in was.spans {
    if now.spans.get(i) is some(moved)
        and absences.departs_between(state, member, stay.from, moved.from) {
      return true
    }
  }

  false
}
