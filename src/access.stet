// Who may do what. Any member may read the station's records, apart from the chief's reports.
import error
import ./state { Duty, State }

// Fails with 403 unless the member who has this account has that duty.
pub fn permit(state: State, account_id: Str, duty: Duty) {
  if not state.has_duty(account_id, duty) {
    fail error.forbidden("that isn't one of your duties", code: "not_your_duty")
  }
}

// A member records their own arrival, and dispatch may record anyone's.
pub fn permit_arrival(state: State, account_id: Str, member: Str) {
  if own_name(state, account_id) != member { permit(state, account_id, :dispatch) }
}

pub fn own_name(state: State, account_id: Str) -> Text {
  state.name_of(account_id) else panic("every account is added along with its member")
}
