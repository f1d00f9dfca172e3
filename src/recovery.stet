// Strain and breaks. A rating adds points of strain, and each point takes a fixed time of rest to
// fade. Time in a conversation isn't rest.

pub type Heaviness = Int where 1 <= it <= 5

const rest_per_point = 2m

// A break goes on until strain is no higher than this.
const safe_strain = 50

// A conversation that leaves this much strain is followed by a debriefing.
const debriefing_strain = 70

table points_for(heaviness: Heaviness) -> Int {
  1 => 5
  2 => 10
  3 => 20
  4 => 35
  5 => 50
}

table least_break_for(heaviness: Heaviness) -> Duration {
  1 or 2 => 2m
  3      => 5m
  4      => 10m
  5      => 15m
}

// How someone stood when their last conversation ended. Rest counts from then, however late they
// rate it. Strain is kept as the rest that it needs, so that no rounding builds up.
pub data Recovery {
  resting_since: Moment = Moment.epoch(),
  rest_needed: Duration = 0s,
  least_break: Duration = 0s,
  unrated_ticket: Text? = none,
}

fn Recovery.rest_needed_at(self, now: Moment) -> Duration {
  rested = max(now - @resting_since, 0s)  // The clock may have been set back.
  max(@rest_needed - rested, 0s)
}

// The score for someone who has rested until `now`, rounded up.
pub fn Recovery.strain_at(self, now: Moment) -> Int {
  @rest_needed_at(now).micros().ceil_div(rest_per_point.micros())
}

pub proof fn rest_never_adds_strain(recovery: Recovery, earlier: Moment, later: Moment) {
  claim if earlier <= later {
    0 <= recovery.strain_at(later) <= recovery.strain_at(earlier)
  }
}

fn Recovery.break_length(self) -> Duration {
  max(@least_break, @rest_needed - rest_per_point * safe_strain)
}

pub fn Recovery.break_ends(self) -> Moment { @resting_since + @break_length() }

pub fn Recovery.is_on_break(self, now: Moment) -> Bool {
  claim if not result {
    @strain_at(now) <= 50 and now - @resting_since >= @least_break
  }

  now - @resting_since < @break_length()
}

pub fn Recovery.after_conversation(
  self,
  ticket_id: Str,
  started_at: Moment,
  ended_at: Moment,
) -> Recovery {
  claim result.strain_at(ended_at) == @strain_at(started_at)

  Recovery {
    resting_since: ended_at,
    rest_needed: @rest_needed_at(started_at),
    unrated_ticket: ticket_id,
  }
}

pub fn Recovery.after_rating(self, heaviness: Heaviness) -> Recovery {
  claim result.least_break >= 2m and result.resting_since == @resting_since

  Recovery {
    resting_since: @resting_since,
    rest_needed: @rest_needed + rest_per_point * points_for(heaviness),
    least_break: least_break_for(heaviness),
  }
}

// Ask this of the recovery that the rating left.
pub fn Recovery.calls_for_debriefing(self, heaviness: Heaviness) -> Bool {
  heaviness == 5 or @strain_at(@resting_since) >= debriefing_strain
}
