# Notes

## Open questions about the spec

- **May a trainee take an urgent ticket?** The spec doesn't say. Here they may, since a supervisor
  backs each of their conversations.
- **What does a supervisor do about an urgent ticket that nobody can take?** The spec only says that
  it's shown to them. Here they may take it themselves, unless that would leave a trainee alone.
- **Do other tickets expire?** The spec implies so, and gives no times. Here a routine ticket expires
  after one hour of waiting, and an elevated one after two.
- **Are the numbers right?** The spec gives none for strain, breaks, debriefings or handovers. Ours
  are a programmer's guesses, which a clinical lead should check before real use.

## Rules that must always hold

1. An urgent ticket that nobody can take is shown to supervisors at once.
2. An urgent ticket never expires.
3. A volunteer who is owed a debriefing gets no new conversation until it's done.
4. A volunteer gets no new conversation during a break, or before rating their last one.
5. A trainee in a conversation always has a supervisor, and no supervisor backs more trainees at
   once than their limit.
6. The most urgent ticket is answered first, by one person, who has no other conversation.
7. Nothing that a caller says, and nothing about who they are, is stored.
