// The rules that every change has to pass, whichever route or job made it. Each is proved, and is
// also tested as the server runs. They're a second statement of what the handlers do, so they don't
// call the handlers' helpers.
part of state

pub State is saved_state.Stored {
  keeps_members = true

  fn rules(before: State, after: State, edit tx: Tx) {
    // A new table won't compile until it's listed here.
    State { people: _, tickets: _, shifts: _, recoveries: _, debriefings: _ } = after

    kept_people = tx.keeps_rule("a person is never removed", people_stay(before, after))
    proved require kept_people

    kept_urgent = tx.keeps_rule(
      "an urgent ticket never expires",
      urgent_tickets_last(before, after, tx.user_id),
    )
    proved require kept_urgent

    kept_one_each =
      tx.keeps_rule("nobody has two conversations at once", one_conversation_each(before, after))
    proved require kept_one_each

    kept_rest = tx.keeps_rule(
      "a conversation starts only after a rating and a break",
      only_the_rested_start(before, after, tx.now),
    )
    proved require kept_rest

    kept_hours = tx.keeps_rule(
      "a conversation starts only for someone on duty",
      only_those_on_duty_start(before, after, tx.now),
    )
    proved require kept_hours

    kept_endings = tx.keeps_rule(
      "someone who has logged out stays off shift until they set one",
      only_they_start_their_shift(before, after, tx.user_id),
    )
    proved require kept_endings

    kept_recoveries = tx.keeps_rule(
      "a rating or a break is never skipped",
      recovery_is_not_skipped(before, after, tx.user_id),
    )
    proved require kept_recoveries

    kept_strain = tx.keeps_rule(
      "time in a conversation takes no strain away",
      strain_outlasts_conversations(before, after, tx.now),
    )
    proved require kept_strain

    kept_ratings = tx.keeps_rule(
      "a rating is saved with its strain, its break and its debriefing",
      ratings_take_effect(before, after),
    )
    proved require kept_ratings

    kept_debriefings = tx.keeps_rule(
      "a debriefing comes before any new conversation",
      debriefings_come_first(before, after, tx.user_id),
    )
    proved require kept_debriefings

    kept_taking = tx.keeps_rule(
      "a debriefing is only taken by a supervisor who is free to give it",
      debriefings_are_taken_freely(before, after, tx.user_id, tx.now),
    )
    proved require kept_taking

    kept_backing = tx.keeps_rule(
      "a trainee in a conversation has a supervisor",
      trainees_are_backed(before, after),
    )
    proved require kept_backing

    kept_backers = tx.keeps_rule(
      "a trainee is only given a supervisor who is rested and on duty",
      only_the_free_back(before, after, tx.now),
    )
    proved require kept_backers

    kept_passing = tx.keeps_rule(
      "taking a debriefing passes trainees to any supervisor who has room",
      debriefings_pass_trainees_on(before, after, tx.now),
    )
    proved require kept_passing

    kept_order = tx.keeps_rule(
      "a supervisor's trainees pass on by urgency, and then by arrival",
      trainees_pass_in_order(before, after),
    )
    proved require kept_order

    kept_staying = tx.keeps_rule(
      "nobody is taken away from a conversation or a trainee",
      people_stay_at_their_posts(before, after),
    )
    proved require kept_staying

    kept_limits = tx.keeps_rule(
      "no supervisor backs more trainees than their limit",
      limits_hold(before, after),
    )
    proved require kept_limits

    kept_calls = tx.keeps_rule(
      "a call for help is never dropped, and a ticket that's requeued during one is urgent",
      calls_are_not_dropped(before, after, tx.user_id),
    )
    proved require kept_calls

    kept_answering = tx.keeps_rule(
      "a call for help is only answered by a supervisor who is free",
      calls_are_answered_freely(before, after, tx.user_id, tx.now),
    )
    proved require kept_answering

    kept_helpers =
      tx.keeps_rule("a helper is given no other work", helpers_get_no_work(before, after, tx.now))
    proved require kept_helpers

    kept_releasing = tx.keeps_rule(
      "a helper loses their call when their shift ends",
      calls_end_with_shifts(before, after, tx.now),
    )
    proved require kept_releasing

    kept_counselors = tx.keeps_rule(
      "no claim from the queue takes a kept conversation",
      kept_conversations_stay(before, after, tx.user_id),
    )
    proved require kept_counselors

    kept_choices = tx.keeps_rule(
      "a conversation is kept only by its present counselor's choice",
      keeping_is_chosen(before, after, tx.user_id),
    )
    proved require kept_choices

    kept_withdrawals = tx.keeps_rule(
      "a withdrawn invitation never works again",
      tenures_never_come_back(before, after, tx.user_id),
    )
    proved require kept_withdrawals
  }
}

// Other rows name people by id.
fn people_stay(before: State, after: State) -> Bool {
  after.people.all_changes(before.people, (_, _, person) => person is not none)
}

// An open urgent ticket is never deleted or made less urgent. It's closed only when its counselor
// finishes the conversation, or a supervisor withdraws it.
fn urgent_tickets_last(before: State, after: State, user_id: Str) -> Bool {
  after.tickets.all_changes(before.tickets, (_, old_ticket, new_ticket) => {
    was = old_ticket else return true
    if was.urgency is not :urgent or was.status is :closed(_, _) { return true }

    ticket = new_ticket else return false
    ticket.urgency is :urgent and match ticket.status {
      :waiting(_) | :talking(_) => true
      :closed(:finished, _) => was.conversation()?.counselor == user_id
      :closed(:withdrawn, _) => is_supervisor(before, user_id)
      :closed(:expired, _) => false
    }
  })
}

// Tests each person to whom this change gives a conversation.
fn all_who_start(before: State, after: State, rule: fn(Str) -> Bool) -> Bool {
  after.tickets.all_new_values(
    before.tickets,
    ticket => ticket.conversation()?.counselor,
    counselor => { counselor is not some(id) or rule(id) },
  )
}

fn one_conversation_each(before: State, after: State) -> Bool {
  all_who_start(before, after, id => after.tickets.count_by(it => it.counselor, id) <= 1)
}

fn only_the_rested_start(before: State, after: State, now: Moment) -> Bool {
  all_who_start(before, after, id => is_rested(before, id, now))
}

// A strain of 50 takes 100 minutes to fade.
fn is_rested(state: State, id: Str, now: Moment) -> Bool {
  recovery = state.recoveries.get(id) else return true
  recovery.unrated_ticket is none
    and now - recovery.resting_since >= recovery.least_break
    and rest_left(recovery, now) <= 100m
}

fn rest_left(recovery: Recovery, at: Moment) -> Duration {
  max(recovery.rest_needed - max(at - recovery.resting_since, 0s), 0s)
}

fn only_those_on_duty_start(before: State, after: State, now: Moment) -> Bool {
  all_who_start(before, after, id => is_on_duty(before, id, now))
}

// They have more than 15 minutes of their shift left, and aren't in a debriefing.
fn is_on_duty(state: State, id: Str, now: Moment) -> Bool {
  state.shifts.get(id) is some(shift)
    and not shift.is_cut_short
    and now < shift.ends - 15m
    and not is_in_debriefing(state, id)
}

// Logging out leaves a person with no shift, or with one that's cut short.
fn only_they_start_their_shift(before: State, after: State, user_id: Str) -> Bool {
  after.shifts.all_changes(before.shifts, (id, was, shift) => {
    id == user_id or was?.is_cut_short == false or shift?.is_cut_short != false
  })
}

// Once a job is taken, it keeps both people busy.
fn is_in_debriefing(state: State, id: Str) -> Bool {
  state.debriefings.count_by(it => it.taken_by, id) > 0
    or state.debriefings.get(id)?.taken_by is not none
}

// However a conversation ends, its counselor is left to rate it. Apart from that, only their own
// rating changes their recovery.
fn recovery_is_not_skipped(before: State, after: State, user_id: Str) -> Bool {
  ratings_are_due = after.tickets.all_changes(before.tickets, (id, old_ticket, new_ticket) => {
    counselor = old_ticket?.conversation()?.counselor else return true
    new_ticket?.conversation()?.counselor == counselor
      or after.recoveries.get(counselor)?.unrated_ticket == id
  })

  ratings_are_due and after.recoveries.all_changes(before.recoveries, (id, was, recovery) => {
    recovery is not none
      and if recovery?.unrated_ticket is some(ticket_id) {
        before.tickets.get(ticket_id)?.conversation()?.counselor == id
      } else {
        id == user_id and was?.unrated_ticket is not none
      }
  })
}

// Someone leaves a conversation with the strain that they brought to it, and rests from then on.
fn strain_outlasts_conversations(before: State, after: State, now: Moment) -> Bool {
  starts_are_true = after.tickets.all_changes(before.tickets, (_, old_ticket, new_ticket) => {
    conversation = new_ticket?.conversation() else return true
    earlier = old_ticket?.conversation()
    if earlier?.counselor == conversation.counselor {
      earlier?.started_at == conversation.started_at
    } else {
      conversation.started_at == now
    }
  })

  starts_are_true and after.recoveries.all_changes(before.recoveries, (id, was, new_recovery) => {
    recovery = new_recovery else return true
    ticket_id = recovery.unrated_ticket else return true
    conversation = before.tickets.get(ticket_id)?.conversation() else return false
    after.tickets.get(ticket_id)?.conversation()?.counselor != id
      and recovery.resting_since == now
      and recovery.rest_needed == rest_left(was else Recovery {}, conversation.started_at)
  })
}

// The rating itself isn't saved, so the change has to be what one of the five would make.
fn ratings_take_effect(before: State, after: State) -> Bool {
  after.recoveries.all_changes(before.recoveries, (id, old_recovery, new_recovery) => {
    (some(was), some(recovery)) = (old_recovery, new_recovery) else return true
    if recovery.unrated_ticket is not none { return true }

    is_owed = after.debriefings.has(id)
    is_some_rating = is_rated(was, recovery, added_rest: 10m, least_break: 2m)
      or is_rated(was, recovery, added_rest: 20m, least_break: 2m)
      or is_rated(was, recovery, added_rest: 40m, least_break: 5m)
      or is_rated(was, recovery, added_rest: 70m, least_break: 10m)
      or (is_rated(was, recovery, added_rest: 100m, least_break: 15m) and is_owed)

    // Strain is rounded up, so it's 70 as soon as it's over 69.
    is_some_rating and (is_owed or recovery.rest_needed <= 138m)
  })
}

fn is_rated(
  was: Recovery,
  recovery: Recovery,
  added_rest: Duration,
  least_break: Duration,
) -> Bool {
  recovery.resting_since == was.resting_since
    and recovery.rest_needed == was.rest_needed + added_rest
    and recovery.least_break == least_break
}

// Only another person, who is a supervisor and has taken the job, can clear a debriefing.
fn debriefings_come_first(before: State, after: State, user_id: Str) -> Bool {
  all_who_start(before, after, id => not before.debriefings.has(id))
    and after.debriefings.all_changes(before.debriefings, (id, was, debriefing) => {
      debriefing is not none
        or (id != user_id and is_supervisor(before, user_id) and was?.taken_by == user_id)
    })
}

fn is_supervisor(state: State, id: Str) -> Bool { state.people.get(id)?.role == :supervisor }

// A supervisor takes another person's job for themselves, and only one that nobody else has.
fn debriefings_are_taken_freely(before: State, after: State, user_id: Str, now: Moment) -> Bool {
  after.debriefings.all_changes(before.debriefings, (id, was, debriefing) => {
    taker = debriefing?.taken_by else return true
    if was?.taken_by is some(earlier) { return earlier == taker }

    taker == user_id and taker != id and is_free_supervisor(before, taker, now)
  })
}

fn is_free_supervisor(state: State, id: Str, now: Moment) -> Bool {
  is_supervisor(state, id)
    and (state.shifts.get(id) is some(shift) and not shift.is_cut_short and now < shift.ends)
    and is_rested(state, id, now)
    and not state.is_talking(id)
    and not state.is_helping(id, now)
    and not is_in_debriefing(state, id)
}

// A trainee is given a supervisor who is on shift and has no conversation of their own.
fn trainees_are_backed(before: State, after: State) -> Bool {
  after.tickets.all_new_values(
    before.tickets,
    ticket => ticket.conversation().map(it => (it.counselor, it.supervisor)),
    pair => match pair {
      none => true
      some((counselor, none)) => after.people.get(counselor)?.role != :trainee
      some((_, some(supervisor))) => is_supervisor(after, supervisor)
        and after.shifts.has(supervisor)
        and not after.is_talking(supervisor)
    },
  )
}

// A supervisor keeps the trainees that they have, so this tests only those who are given one.
fn only_the_free_back(before: State, after: State, now: Moment) -> Bool {
  after.tickets.all_new_values(
    before.tickets,
    ticket => ticket.conversation().map(it => (it.counselor, it.supervisor)),
    pair => match pair {
      some((_, some(id))) => is_rested(after, id, now) and is_on_duty(after, id, now)
      else => true
    },
  )
}

// Neither of its two people is left with a trainee, unless no other supervisor could back one more.
fn debriefings_pass_trainees_on(before: State, after: State, now: Moment) -> Bool {
  after.debriefings.all_changes(before.debriefings, (id, was, debriefing) => {
    taker = debriefing?.taken_by else return true
    was?.taken_by == taker
      or (after.trainees_backed_by(taker) == 0 and after.trainees_backed_by(id) == 0)
      or not after.people_in(:supervisor)
        .any(other => other != taker and can_back_another(after, other, now))
  })
}

fn can_back_another(state: State, id: Str, now: Moment) -> Bool {
  is_on_duty(state, id, now)
    and is_rested(state, id, now)
    and now >= state.recovery_of(id).resting_since  // The clock may have been set back.
    and not state.is_talking(id)
    and not state.is_helping(id, now)
    and (state.people.get(id) is some(person)
      and state.trainees_backed_by(id) < person.trainee_limit)
}

// A trainee who passes on was ahead of all who stay with their supervisor, but for one whose call
// that supervisor is answering in this change.
fn trainees_pass_in_order(before: State, after: State) -> Bool {
  after.tickets.all_changes(before.tickets, (id, old_ticket, new_ticket) => {
    was = old_ticket?.conversation() else return true
    supervisor = was.supervisor else return true
    ticket = new_ticket else return true
    conversation = ticket.conversation() else return true
    if conversation.counselor != was.counselor or conversation.supervisor == supervisor {
      return true
    }

    after.tickets.all_with_key(it => it.supervisor, supervisor).keys().all(left_id => {
      left = after.tickets.get(left_id) else return false
      (ticket.urgency.rank, id[..]) < (left.urgency.rank, left_id[..])
        or (left.help_call()?.helper == supervisor
          and before.tickets.get(left_id)?.help_call()?.helper != supervisor)
    })
  })
}

// A trainee's backing lasts as long as the conversation does. Its supervisor can't start another,
// and neither they nor its counselor can leave their shift or change their role.
fn people_stay_at_their_posts(before: State, after: State) -> Bool {
  all_who_start(before, after, id => after.trainees_backed_by(id) == 0)
    and after.shifts.all_changes(
      before.shifts,
      (id, _, shift) => shift is not none or is_unattached(after, id),
    )
    and after.people.all_changes(
      before.people,
      (id, was, person) => was is none or was?.role == person?.role or is_unattached(after, id),
    )
}

fn is_unattached(state: State, id: Str) -> Bool {
  not state.is_talking(id) and state.trainees_backed_by(id) == 0
}

fn limits_hold(before: State, after: State) -> Bool {
  after.tickets.all_new_values(
    before.tickets,
    ticket => ticket.conversation()?.supervisor,
    supervisor => { supervisor is not some(id) or is_within_limit(after, id) },
  )
    and after.people.all_changes(before.people, (id, was, person) => {
      was is none or was?.trainee_limit == person?.trainee_limit or is_within_limit(after, id)
    })
}

fn is_within_limit(state: State, id: Str) -> Bool {
  state.people.get(id) is some(person) and state.trainees_backed_by(id) <= person.trainee_limit
}

// A call keeps its time until its counselor or its helper ends it, its counselor finishes, or its
// ticket waits as urgent.
fn calls_are_not_dropped(before: State, after: State, user_id: Str) -> Bool {
  after.tickets.all_changes(before.tickets, (_, old_ticket, new_ticket) => {
    was = old_ticket?.conversation() else return true
    call = was.help else return true
    ticket = new_ticket else return false
    match ticket.status {
      :talking(Conversation { help: some(kept), .. }) => kept.called_at == call.called_at
      :talking(_) => user_id == was.counselor or user_id == call.helper
      :waiting(_) => ticket.urgency is :urgent
      :closed(outcome, _) => outcome is :finished and user_id == was.counselor
    }
  })
}

// A supervisor answers for themselves, and takes up only one call.
fn calls_are_answered_freely(before: State, after: State, user_id: Str, now: Moment) -> Bool {
  after.tickets.all_new_values(
    before.tickets,
    ticket => ticket.help_call()?.helper,
    helper => {
      id = helper else return true
      id == user_id
        and is_free_supervisor(before, id, now)
        and after.tickets.count_by(it => it.helper, id) <= 1
    },
  )
}

// Whoever gains a conversation, a trainee or a part in a debriefing isn't left helping.
fn helpers_get_no_work(before: State, after: State, now: Moment) -> Bool {
  all_who_start(before, after, id => not after.is_helping(id, now))
    and after.tickets.all_new_values(
      before.tickets,
      ticket => ticket.conversation().map(it => (it.counselor, it.supervisor)),
      pair => {
        pair is not some((_, some(id))) or not after.is_helping(id, now)
      },
    )
    and after.debriefings.all_changes(before.debriefings, (id, was, debriefing) => {
      taker = debriefing?.taken_by else return true
      was?.taken_by == taker or not (after.is_helping(taker, now) or after.is_helping(id, now))
    })
}

// Whoever still has a call after their shift is changed had time left, and still has. So a new
// shift can't give an old call back.
fn calls_end_with_shifts(before: State, after: State, now: Moment) -> Bool {
  after.shifts.all_changes(before.shifts, (id, old_shift, new_shift) => {
    after.tickets.count_by(it => it.helper, id) == 0
      or (old_shift is some(was)
        and new_shift is some(shift)
        and not (was.is_cut_short or shift.is_cut_short)
        and now < min(was.ends, shift.ends))
  })
}

// It passes straight to another counselor only when its helper takes over, which ends the call.
fn kept_conversations_stay(before: State, after: State, user_id: Str) -> Bool {
  after.tickets.all_changes(before.tickets, (_, old_ticket, new_ticket) => {
    was = old_ticket?.conversation() else return true
    conversation = new_ticket?.conversation() else return true
    if not was.is_kept or conversation.counselor == was.counselor { return true }

    conversation.counselor == user_id and was.help?.helper == user_id and conversation.help is none
  })
}

// No conversation starts out kept, so none is inherited. Only its counselor can then make it so.
fn keeping_is_chosen(before: State, after: State, user_id: Str) -> Bool {
  after.tickets.all_changes(before.tickets, (_, old_ticket, new_ticket) => {
    conversation = new_ticket?.conversation() else return true
    if not conversation.is_kept { return true }

    was = old_ticket?.conversation() else return false
    was.counselor == conversation.counselor and (was.is_kept or was.counselor == user_id)
  })
}

// Any change to a person's rights or invitation begins a new tenure for them. An invitation names
// only its real sender, and the tenure that they're in.
fn tenures_never_come_back(before: State, after: State, user_id: Str) -> Bool {
  after.people.all_changes(before.people, (_, old_person, new_person) => {
    person = new_person else return true
    is_invited = person.invited_by != old_person?.invited_by
      or (old_person is some(earlier) and person.senders_tenure != earlier.senders_tenure)
    is_from_user =
      person.invited_by == user_id and person.senders_tenure == before.people.get(user_id)?.tenure
    if is_invited and not is_from_user { return false }

    was = old_person else return true
    has_other_rights = person.role != was.role or person.is_disabled != was.is_disabled
    if is_invited or has_other_rights {
      person.tenure > was.tenure
    } else {
      person.tenure >= was.tenure
    }
  })
}
