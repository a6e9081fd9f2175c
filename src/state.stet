// The stored data, and the rules that every change to it has to pass.
import json { Json }
import server/saved_state { Tx }
import server/store

// What a member may do besides answering calls. One member may have several duties.
pub type Duty = chief | dispatch | training
pub Duty is Json

// A member's key is their name, which never changes and is never given to anyone else.
pub data Member { account_id: Text, duties: List<Duty> }

pub type State { pub members: store.Table<Text, Member> = store.Table() }
pub State is store.Tables

pub const database = saved_state.Database<State>.new()

pub State is saved_state.Stored {
  keeps_members = true

  // This runs after every change, whichever route made it. If a rule is broken, nothing is saved.
  fn rules(before: State, after: State, edit tx: Tx) {
    // A new table won't compile until it's listed here. Give it a rule, or write `name: _`.
    State { members } = after

    names_stay = members.all_changes(before.members, (_, was, now) => {
      was is none or was?.account_id == now?.account_id
    })

    tx.guard_rule("a name always means the same person", names_stay)
  }
}
