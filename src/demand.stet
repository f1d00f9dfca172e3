// The coordinator's view of demand, beside the people who are there to meet it.
import json { Json }
import server/http { Request, SignedIn }
import server/verbs { Verbs }
import ./access
import ./alerts
import ./availability { availability_of, capacity }
import ./state { database, State, Urgency }
import ./terms { is_on_shift, taker_count }

pub fn add_routes(edit router: http.Router<Text>) { router.read("GET /demand", show) }

pub data Demand is Json {
  is_overloaded: Bool,
  shortfall: Int,  // how many more people it would take to empty the queue now
  capacity: Int,
  queued: Map<Text, Int>,    // by urgency, including conversations that need a handover
  on_shift: Map<Text, Int>,  // volunteers and trainees, by availability
  supervisors_on_shift: Int,
  alerts: Int,
  debriefings_owed: Int,
  expired_in_last_hour: Int,
}

pub fn measure(state: State, now: Moment) -> Demand {
  claim result.capacity == taker_count(state, now) and result.alerts == alerts.count(state, now)
  claim result.supervisors_on_shift
    == state.people_in(:supervisor).count(id => is_on_shift(state, id, now))

  queued: Map<Text, Int> = Map.of(
    Urgency.all,
    urgency => (urgency.name, state.tickets.count_by(it => it.queue, urgency.rank)),
  )
  free = capacity(state, now)
  shortfall = max(queued.values().sum() - free, 0)

  var on_shift = Map<Text, Int>()
  for id in state.on_shift_in(:volunteer) + state.on_shift_in(:trainee) {
    on_shift.increment(availability_of(state, id, now).name)
  }

  Demand {
    is_overloaded: shortfall > 0,
    shortfall,
    capacity: free,
    queued,
    on_shift,
    supervisors_on_shift: state.people_in(:supervisor)
      .count(id => state.shift_stage(id, now).is_on_shift()),
    alerts: alerts.count(state, now),
    debriefings_owed: state.debriefings.size(),
    expired_in_last_hour: state.tickets.all_by(it => it.expired_at).after(now - 1h).count(),
  }
}

pub fn read_figures(state: State, viewer: Str, now: Moment) -> Demand {
  access.permit(state, viewer, :see_roster)
  measure(state, now)
}

fn show(caller: SignedIn<Text>, request: Request) -> Demand {
  now = Clock.now()
  database.read(request, state => read_figures(state, caller.id, now))
}
