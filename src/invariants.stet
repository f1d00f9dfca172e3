// The rules that every change has to pass, whichever route or job made it. Each is proved, and is
// also tested as the server runs. They're a second statement of what the handlers do, so they don't
// call the handlers' helpers.
part of state

pub State is saved_state.Stored {
  keeps_members = true

  fn rules(before: State, after: State, edit tx: Tx) {
    State { people: _, tickets: _ } = after  // A new table won't compile until it's listed here.

    kept_people = tx.keeps_rule("a person is never removed", people_stay(before, after))
    proved require kept_people
  }
}

// Other rows name people by id.
fn people_stay(before: State, after: State) -> Bool {
  after.people.all_changes(before.people, (_, _, person) => person is not none)
}
