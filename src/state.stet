// The stored data, and the rules that every change to it has to pass.
part rules

import json { Json }
import time { Date }
import server/saved_state { Tx }
import server/store
import ./absences
import ./calls { Call, max_skills }
import ./clashes
import ./names { Name }
import ./spans { Span }

// What a member may do besides answering calls. One member may have several duties.
pub type Duty = chief | dispatch | training
pub Duty is Json

// A member's key is their name, which never changes and is never given to anyone else.
// Someone who leaves becomes inactive, so that past calls keep their crews.
pub data Member { account_id: Text, duties: List<Duty>, is_active: Bool = true }
pub data MemberIndexes { account: store.Index<Text> }

pub MemberIndexes is store.Indexes<Text, Member> {
  fn add_keys(edit self, _name: Text, member: Member) { @account.add_unique(member.account_id) }
}

// Whoever takes a seat needs all of its skills. Anyone can take one that has none.
pub data Seat is Json { name: Name, skills: Skills = [] }

pub type Skills = List<Name>
  where it.size <= 6 and names.are_different(it), "must be up to 6 different skills"

pub type Seats = List<Seat>
  where 1 <= it.size <= 10 and names.are_different(it.map(seat => seat.name)),
    "must be 1 to 10 seats with different names"

pub data Vehicle { seats: Seats }

// Both dates are days by the station's clock, and both count. With no last day, it never runs out.
pub data Qualification { skill: Name, valid_from: Date, valid_through: Date? = none }
  where not (valid_through is some(last) and last < valid_from),
    "valid_through can't be before valid_from"

pub Qualification is Json

pub const max_stays = 5

// When one member was at the station for one call, from their first stay to their latest.
pub data Stays { spans: List<Span> } where 1 <= spans.size <= max_stays and are_in_order(spans)

// Before version 2, a row was a member's only stay.
pub Stays is store.Row {
  version = 2
  fn upgrade(take old: Span) -> Stays { Stays { spans: [old] } }
}

// Whether each has ended by the time that the next begins.
pub fn are_in_order(stays: [Span]) -> Bool {
  for i in 1..stays.size {
    if not (stays[i - 1].until is some(left) and left <= stays[i].from) { return false }
  }

  true
}

// absences.stet explains `away`.
pub data CallIndexes { paged: store.Index<Int>, away: store.Index<(Int, Int)> }

pub CallIndexes is store.Indexes<Text, Call> {
  fn add_keys(edit self, _id: Text, call: Call) {
    @paged.add(call.paged)
    if call.time_away() is some(away) { @away.add((absences.length_group(away), away.from)) }
  }
}

pub const max_vehicles = 200

pub type State {
  pub members: store.Table<Text, Member, store.InMemory, MemberIndexes> = store.Table(),
  pub vehicles: store.Table<Text, Vehicle> = store.Table(max_rows: max_vehicles),
  pub qualifications: store.Table<(Text, Text), Qualification> = store.Table(),  // by member and id
  pub calls: store.Table<Text, Call, store.InMemory, CallIndexes> = store.Table(),

  // When each member was at the station for each call, by call and member.
  pub arrivals: store.Table<(Text, Text), Stays> = store.Table(),
}

pub State is store.Tables

// Returns the name of the member who has this account.
pub fn State.name_of(self, account_id: Str) -> Text? {
  (name, _) = try @members.find(it => it.account, account_id)
  name
}

pub fn State.stays_of(self, call_id: Str, member: Str) -> List<Span> {
  @arrivals.get((call_id, member))?.spans else []
}

pub fn State.has_duty(self, account_id: Str, duty: Duty) -> Bool {
  // The routes and the rules both call this, so only a claim would notice a mistake in it.
  claim if result {
    any name: Text {
      @members.row(name) is some(member)
        and member.account_id == account_id
        and member.is_active
        and member.duties.has(duty)
    }
  }

  @members.find(it => it.account, account_id) is some((_, member))
    and member.is_active
    and member.duties.has(duty)
}

pub const database = saved_state.Database<State>.new()

pub State is saved_state.Stored {
  keeps_members = true

  // This runs after every change, whichever route made it. If a rule is broken, nothing is saved.
  // rules.stet has the condition for each.
  fn rules(before: State, after: State, edit tx: Tx) {
    // A new table won't compile until it's listed here. Give it its rules below.
    State { members: _, vehicles: _, qualifications: _, calls: _, arrivals: _ } = after

    // Who may change each table.
    kept_roster =
      tx.keeps_rule("only a chief changes the roster", may_change_roster(before, after, tx.user_id))
    proved require kept_roster

    kept_fleet = tx.keeps_rule(
      "only a chief changes the vehicles",
      may_change_vehicles(before, after, tx.user_id),
    )
    proved require kept_fleet

    kept_training = tx.keeps_rule(
      "only a training officer changes qualifications",
      may_change_qualifications(before, after, tx.user_id),
    )
    proved require kept_training

    kept_dispatch =
      tx.keeps_rule("only dispatch changes calls", may_change_calls(before, after, tx.user_id))
    proved require kept_dispatch

    kept_own_arrival = tx.keeps_rule(
      "only dispatch changes someone else's arrival",
      may_change_arrivals(before, after, tx.user_id),
    )
    proved require kept_own_arrival

    // What the roster may hold.
    kept_names = tx.keeps_rule("a name always means the same person", names_stay(before, after))
    proved require kept_names

    // What a call may hold.
    kept_order = tx.keeps_rule("a call's events are in order", events_are_in_order(before, after))
    proved require kept_order

    kept_vehicle = tx.keeps_rule("a call asks for a vehicle", calls_have_vehicles(before, after))
    proved require kept_vehicle

    kept_skills = tx.keeps_rule(
      "a new call doesn't need too many skills",
      new_calls_need_few_skills(before, after),
    )
    proved require kept_skills

    kept_apart = tx.keeps_rule("nobody is on two vehicles at once", crews_are_apart(before, after))
    proved require kept_apart

    kept_trips = tx.keeps_rule(
      "a vehicle's later trip doesn't replace its first",
      first_trips_stay(before, after),
    )
    proved require kept_trips

    kept_departures =
      tx.keeps_rule("a new departure is near its page", new_departures_are_near(before, after))
    proved require kept_departures

    // What an arrival may hold.
    kept_call = tx.keeps_rule("an arrival belongs to a call", arrivals_have_calls(before, after))
    proved require kept_call

    kept_arrivals =
      tx.keeps_rule("a new arrival is near its page", new_arrivals_are_near(before, after))
    proved require kept_arrivals

    kept_stays = tx.keeps_rule(
      "no arrival moves past its member's departure",
      arrivals_stay_before_departures(before, after),
    )
    proved require kept_stays
  }
}
