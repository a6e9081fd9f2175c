// Who may do what. Any member may read the station's records, apart from the chief's reports.
import error
import ./state { Duty, State }

// Fails with 403 unless the member who has this account has that duty.
pub fn permit(state: State, account_id: Str, duty: Duty) {
  if not state.has_duty(account_id, duty) {
    fail error.forbidden("that isn't one of your duties", code: "not_your_duty")
  }
}
