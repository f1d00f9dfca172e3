// The stored data. invariants.stet has the rules that every change to it has to pass.
part invariants

import server/saved_state { Tx }
import server/store

pub type Role = coordinator | intake | supervisor | volunteer | trainee

// server/members has each person's account, under the same id.
pub data Person { name: Text, role: Role }

pub type State { pub people: store.Table<Text, Person> = store.Table() }
pub State is store.Tables

pub const database = saved_state.Database<State>.new()

// Looks up an id that came from a session or from another row.
pub fn State.person(self, id: Str) -> Person {
  @people.get(id) else panic("every member has a row in people")
}
