// The stored data.
import server/saved_state { Tx }
import server/store

pub type Role = coordinator | intake | supervisor | volunteer | trainee

// server/members has each person's name and password, under the same id.
pub data Person { role: Role }

pub type State { pub people: store.Table<Text, Person> = store.Table() }
pub State is store.Tables

pub State is saved_state.Stored {
  keeps_members = true

  fn rules(before: State, after: State, edit tx: Tx) {
    State { people } = after
    nobody_removed = people.all_changes(before.people, (_, _, person) => person is not none)
    tx.guard_rule("a person is never removed", nobody_removed)
  }
}

pub const database = saved_state.Database<State>.new()

// Looks up an id that came from a session or from another row.
pub fn State.person(self, id: Str) -> Person {
  @people.get(id) else panic("every member has a row in people")
}
