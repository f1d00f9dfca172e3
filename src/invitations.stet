// An invitation's life. A coordinator sends it, and its code then works once, within a week, unless
// another invitation replaces it or it's withdrawn. server/password_reset sees to all but the last.
//
// Nothing lists the codes that someone has sent. Instead an invitation records its sender's
// `tenure`, and ending that tenure withdraws them all.
import error
import client/new_token { NewToken }
import server/members
import server/password_reset
import server/saved_state { Tx }
import ./access
import ./shifts
import ./state { Person, Role, State, database }

// Adds a person, who can choose their password with `code`. Returns their id.
pub fn send(edit state: State, edit tx: Tx, name: Str, role: Role, code: NewToken) -> Text {
  member = password_reset.invite_by_hand(edit tx, name, code, members.allowed_by_app(), database)

  // The library returns the same member again if they haven't joined yet.
  if state.people.has(member.id) { fail error.conflict("that name is taken", code: "taken") }

  person = with_sender(state, Person { name: member.name, role }, tx.user_id)
  state.people.insert(member.id, person)
  member.id
}

// For a lost code or a forgotten password. It ends the person's sessions and their old password,
// and so their shift too, or they'd be counted on while they can't sign in.
pub fn send_again(edit state: State, edit tx: Tx, id: Str, code: NewToken) {
  person = error.found(state.people.get(id))
  if person.is_disabled {
    fail error.conflict("they're disabled, so enable them first", code: "disabled")
  }

  members.set_password(edit tx, id, members.no_password(), members.allowed_by_app(), database)
  _ = password_reset.invite_by_hand(edit tx, person.name, code, members.allowed_by_app(), database)
  invited = with_sender(state, person, tx.user_id)
  state.people.put(id, with_sent_codes_withdrawn(invited))
  shifts.cut_short(edit state, id, tx.now)
}

fn with_sender(state: State, take person: Person, sender: Str) -> Person {
  Person { ..person, invited_by: sender, senders_tenure: state.person(sender).tenure }
}

// Ends this person's tenure, which withdraws for good every unused code that they've sent. Do this
// whenever they're disabled, enabled, given another role or invited again, or whoever had their
// account could use such a code to get back in.
pub fn with_sent_codes_withdrawn(take person: Person) -> Person {
  Person { ..person, tenure: person.tenure + 1 }
}

// Fails with 403 if this person's invitation has been withdrawn. Its sender's rights are tested
// too, since an older build took those away without ending a tenure.
pub fn permit_joining(state: State, person_id: Str) {
  person = state.person(person_id)
  sender = state.person(person.invited_by else panic("only an invitation has a code"))
  if sender.tenure != person.senders_tenure or not access.may_invite(sender) {
    fail error.forbidden("that invitation has been withdrawn", code: "bad_code")
  }
}
