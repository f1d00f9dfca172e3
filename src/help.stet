// A counselor's call for help. It's kept in their conversation, so it can't outlast that.
import error
import server/http { Request, Response, SignedIn }
import server/verbs { Verbs }
import ./access
import ./availability { availability_to_help }
import ./conversations
import ./handovers
import ./state { Conversation, HelpCall, State, database }
import ./terms {
  backer, call_count, conversation_count, has_no_call, have_passed_in_order, is_no_room,
  is_same_but_for_release, is_unanswered, only_moves_to_fit_backer, trainee_count,
}
import ./tickets

pub fn add_routes(edit router: http.Router<Text>) {
  router.write("POST /tickets/:id/help", post_call)
  router.write("DELETE /tickets/:id/help", delete_call)
  router.write("POST /tickets/:id/help/answer", post_answer)
  router.write("POST /tickets/:id/help/release", post_release)
  router.write("POST /tickets/:id/help/take-over", post_take_over)
}

fn open_call(state: State, id: Str) -> HelpCall {
  error.found(state.tickets.get(id)).help_call()
    else fail error.conflict("the ticket has no call for help", code: "no_call")
}

fn set_call(edit state: State, id: Str, help: HelpCall?) {
  state.change_conversation(id, it => Conversation { ..it, help })
}

pub fn call(edit state: State, person_id: Str, id: Str, now: Moment) {
  claim succeeds == ((old state).tickets.row(id)?.conversation()?.counselor == person_id)
  claim if succeeds {
    if (old state).tickets.row(id)?.help_call() is none {
      is_unanswered(state, id, now) and state.tickets.row(id)?.help_call()?.called_at == now
    } else {
      identical(state, old state)
    }
  }

  ticket = conversations.own_ticket(state, person_id, id)
  if ticket.help_call() is none { set_call(edit state, id, HelpCall { called_at: now }) }
}

pub fn answer(edit state: State, supervisor: Str, id: Str, now: Moment) {
  claim if succeeds {
    is_unanswered(old state, id, now)
      and state.tickets.row(id)?.help_call()?.helper == supervisor
      and backer(state.tickets.row(id)) == backer((old state).tickets.row(id))
  }

  claim if succeeds {
    is_no_room(state, other_than: supervisor, now) or every other: Text {
      other == id or backer(state.tickets.row(other)) != supervisor
    }
  }

  // The rest are for the proofs of the rules.
  claim if succeeds { have_passed_in_order(old state, state, answered_ticket: id) }
  claim if succeeds {
    every other: Text {
      other == id or only_moves_to_fit_backer(old state, state, other, now)
    }
  }

  open = open_call(state, id)
  if state.helper_on(open, now) is not none {
    fail error.conflict("a supervisor has already answered it", code: "already_taken")
  }

  availability_to_help(state, supervisor, now).require_available()
  set_call(edit state, id, HelpCall { ..open, helper: supervisor })
  handovers.pass_trainees_on(edit state, supervisor, now, answered_ticket: id)
}

// Any supervisor may do this, in case the helper has vanished.
pub fn release(edit state: State, id: Str) {
  set_call(edit state, id, HelpCall { ..open_call(state, id), helper: none })
}

pub fn release_answered_by(edit state: State, supervisor: Str) {
  claim succeeds and call_count(state, supervisor) == 0

  // The rest are for the proofs of privacy and of the rules.
  claim if has_no_call(old state, supervisor) { identical(state, old state) }
  claim identical(state, State { ..old state, tickets: state.tickets })
  claim every id: Text {
    is_same_but_for_release((old state).tickets.row(id), state.tickets.row(id))
  }

  claim every id: Text {
    conversation_count(state, id) == conversation_count(old state, id)
  }

  claim every id: Text { trainee_count(state, id) == trainee_count(old state, id) }
  claim every id: Text { call_count(state, id) <= call_count(old state, id) }

  if state.tickets.find(it => it.helper, supervisor) is some((id, _)) { release(edit state, id) }
}

pub fn take_over(edit state: State, supervisor: Str, id: Str, now: Moment) {
  if state.helper_on(open_call(state, id), now) != supervisor {
    fail error.conflict("you aren't its helper", code: "not_yours")
  }

  // The call ends first, so that they aren't refused for helping. A refusal undoes that.
  set_call(edit state, id, none)
  conversations.claim_out_of_turn(edit state, supervisor, id, now)
}

pub fn end(edit state: State, person_id: Str, id: Str, now: Moment) {
  if state.helper_on(open_call(state, id), now) != person_id
      and state.tickets.get(id)?.conversation()?.counselor != person_id {
    fail error.conflict("you aren't its counselor or its helper", code: "not_yours")
  }

  set_call(edit state, id, none)
}

// ## Routes

fn post_call(caller: SignedIn<Text>, request: Request, id: Str) -> Response {
  database.write(request, caller, (state, tx) => {
    access.permit(state, tx.user_id, :counsel)
    call(edit state, tx.user_id, id, tx.now)
    http.json_of(200, tickets.view_by_id(state, id, tx.now))
  })
}

fn delete_call(caller: SignedIn<Text>, request: Request, id: Str) -> Response {
  database.write(request, caller, (state, tx) => {
    access.permit(state, tx.user_id, :counsel)
    end(edit state, tx.user_id, id, tx.now)
    http.json_of(200, tickets.view_by_id(state, id, tx.now))
  })
}

fn post_answer(caller: SignedIn<Text>, request: Request, id: Str) -> Response {
  database.write(request, caller, (state, tx) => {
    access.permit(state, tx.user_id, :help)
    answer(edit state, tx.user_id, id, tx.now)
    http.json_of(200, tickets.view_by_id(state, id, tx.now))
  })
}

fn post_release(caller: SignedIn<Text>, request: Request, id: Str) -> Response {
  database.write(request, caller, (state, tx) => {
    access.permit(state, tx.user_id, :help)
    release(edit state, id)
    http.json_of(200, tickets.view_by_id(state, id, tx.now))
  })
}

fn post_take_over(caller: SignedIn<Text>, request: Request, id: Str) -> Response {
  database.write(request, caller, (state, tx) => {
    access.permit(state, tx.user_id, :help)
    take_over(edit state, tx.user_id, id, tx.now)
    http.json_of(200, tickets.view_by_id(state, id, tx.now))
  })
}
