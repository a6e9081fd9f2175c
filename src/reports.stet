// The routes for the chief's reports, each of which has its file in reports/. They're worked out
// from the records on each request, so a correction shows at once.
import error
import settings
import time { Date }
import zone { Zone }
import server/http { Request, SignedIn }
import server/verbs { Verbs }
import ./access
import ./reports/hours { HoursReport, by_hour }
import ./reports/periods { Period }
import ./reports/training { TrainingReport, by_qualification }
import ./reports/turnout { Target, TurnoutReport, by_target }
import ./state { database, State }

pub fn add_routes(edit router: http.Router<Text>) {
  // These replay every call, so they get longer, and give way to a call that's being posted.
  router.with(http.Options { time_limit: 120s, priority: :low }, group => {
    group.read("GET /reports/hours", show_hours)
    group.read("GET /reports/training", show_training)
    group.read("GET /reports/turnout", show_turnout)
  })
}

// A Period isn't read from the query itself, since the library would put "it" before its message.
data Dates is http.Query { from: Date?, through: Date? }

fn Dates.period(self) -> Period {
  if @from is some(first) and @through is some(last) and last < first {
    fail error.bad_request("the through date can't be before the from date")
  }

  Period { from: @from, through: @through }
}

fn show_hours(caller: SignedIn<Text>, request: Request, dates: Dates) -> HoursReport {
  show(caller, request, dates, by_hour)
}

fn show_training(caller: SignedIn<Text>, request: Request, dates: Dates) -> TrainingReport {
  show(caller, request, dates, by_qualification)
}

data Goal is http.Query { target: Target }

fn show_turnout(
  caller: SignedIn<Text>,
  request: Request,
  dates: Dates,
  goal: Goal,
) -> TurnoutReport {
  show(
    caller,
    request,
    dates,
    (state, period, now, local) => by_target(state, period, goal.target, now, local),
  )
}

// `make` is given the time now, and the station's time zone.
fn show<Report: Copy + Owned>(
  caller: SignedIn<Text>,
  request: Request,
  dates: Dates,
  make: fn(State, Period, Moment, Zone) -> Report,
) -> Report {
  period = dates.period()
  (now, local) = (Clock.now(), settings.Given<Zone>.get())
  database.read(request, state => {
    access.permit(state, caller.id, :chief)
    make(state, period, now, local)
  })
}
