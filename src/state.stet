// The stored data. invariants.stet has the rules that every change to it has to pass.
part invariants

import server/saved_state { Tx }
import server/store

pub type Role = coordinator | intake | supervisor | volunteer | trainee

// server/members has each person's account, under the same id.
pub data Person { name: Text, role: Role }

// The queue is in order of `rank`, lowest first.
pub table Urgency | rank: Int {
  urgent          | 0
  elevated        | 1
  routine         | 2
}

pub type TicketStatus = waiting(since: Moment)

// A ticket has no field for free text, so it can't hold a caller's name or words.
pub data Ticket { urgency: Urgency, added_at: Moment, status: TicketStatus }

pub data TicketIndexes {
  queue: store.Index<Int>,  // by rank, and then by id, which is the order of arrival
}

pub TicketIndexes is store.Indexes<Text, Ticket> {
  fn add_keys(edit self, _id: Text, ticket: Ticket) { @queue.add(ticket.urgency.rank) }
}

pub type State {
  pub people: store.Table<Text, Person> = store.Table(),
  pub tickets: store.Table<Text, Ticket, store.InMemory, TicketIndexes> = store.Table(),
}

pub State is store.Tables

pub const database = saved_state.Database<State>.new()

// Looks up an id that came from a session or from another row.
pub fn State.person(self, id: Str) -> Person {
  @people.get(id) else panic("every member has a row in people")
}
