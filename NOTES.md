# Notes

## Rules that must always hold

1. An urgent ticket that nobody can take is shown to supervisors at once. Someone who can't sign in
   doesn't count as able to take it.
2. An urgent ticket never expires, and nor does one that's requeued during a call for help.
3. A volunteer gets no new conversation off shift, in a shift's last 15 minutes, during a break,
   before rating their last one, or while they're owed a debriefing. Only rest lowers their strain.
4. A trainee in a conversation always has a supervisor, and no supervisor backs more trainees at
   once than their limit. A supervisor who couldn't start a conversation for lack of rest or of time
   gets no new trainee, and nor does one who's giving or getting a debriefing.
5. The most urgent ticket is answered first, by one person, who has no other conversation. A volunteer
   who is available is given a ticket if there is one. Only a helper who takes over the conversation
   that they're helping with passes the queue by.
6. Nothing that a caller says, and nothing about who they are, is stored or logged.
7. A person's strain, ratings and debriefings are shown only to them, to supervisors and to
   coordinators. No reply shows them to anyone else, though something may be guessed from who is free
   or is given work.
8. Whatever the clock does, someone who has logged out isn't counted as free or among the supervisors
   on shift, and gets no conversation or trainee, until they set a shift again.
9. Every conversation that outlasts its counselor's or its supervisor's shift is shown to supervisors.
10. Taking a debriefing leaves no trainee with either of its two people while another supervisor has
    room.
11. Of one supervisor's trainees who are due to pass on, none is left behind for one with a less urgent
    caller.
12. An open call for help either has a helper whose shift hasn't reached its end, or is shown to
    supervisors.
13. A helper has one call and no conversation of their own, is in no debriefing, and gets no new
    trainee.
14. A conversation is kept only by its present counselor's own choice, and no claim from the queue
    then takes it from them.
15. An invitation that has been withdrawn never works again.

## Other rules that a user would notice

People and accounts:

- A person has one role, which can't change during a shift. Coordinators can't change, disable or
  reinvite themselves.
- Disabling someone ends their shift, so their conversation has to be finished or requeued first, and
  their trainees need another supervisor.
- Inviting a disabled person again gets 409 `disabled`, and changes nothing. Enable them first.
- An invitation lasts a week, even if its sender logs out or changes their password.
- The log says who used which route to write, and whose access was changed. It names no ticket, and
  doesn't say who was debriefed.

Shifts:

- A shift ends by itself within about a minute of its planned end, once it has no conversation and no
  trainees.
- Logging out of any session, or being invited again, makes that moment a person's `shift_ends`, even
  if the clock is then set back. Neither is refused for their work. After logging out, their other
  sessions stay signed in.

Tickets and alerts:

- A requeued ticket has its old place in the queue, and its time to expire starts again.
- A ticket doesn't expire during a conversation, and can only be withdrawn while it's waiting.
- A closed ticket is deleted after 30 days. It doesn't record who took it, or their rating.
- Supervisors don't count as capacity in the demand figures.
- The wait for a handover counts from 15 minutes before a shift's end. So an urgent conversation that
  needs one is an alert as soon as its counselor or its supervisor has 13 minutes or less left.

Breaks and debriefings:

- A conversation that's handed over or requeued has to be rated too. Rest counts from a
  conversation's end, however late it's rated.
- Nothing ends a break early, not even a new shift or a debriefing.
- A supervisor gives one debriefing at a time, on shift and not during a break, and gets no ticket
  meanwhile. Any supervisor can release the job, and it's released if its giver's shift ends, or they
  log out or are invited again.
- A supervisor who's owed a debriefing can still back trainees, debrief others and answer a call for
  help, after their break, but can't take the conversation over. Once their own job is taken, they get
  no new job or call.

Trainees:

- A trainee may take an urgent ticket, since a supervisor backs each of their conversations.
- A trainee needs a spare place with a supervisor even to take over from another trainee, so a
  handover between two shifts of trainees can stall.
- A trainee is told when no supervisor is free to back them. From that they may guess that one is
  resting or in a debriefing, and by timing a lone supervisor's break, their rating.
- A supervisor's limit can't be set below the number of trainees whom they're backing.
- If there isn't room for all the trainees when a debriefing is taken, those of the person who
  gets it pass on first.

Calls for help, and keeping:

- Calling for help, keeping a conversation and taking that back all ignore any body that's sent.
- Releasing a call that has no helper changes nothing, and gets 200. A helper who answers their call
  again gets 409 `already_taken`.
- A helper may leave or be disabled, and their strain fades while they help.
- A helper keeps their call if they move their shift's end before it comes. They keep it in their last
  15 minutes too, though the trainee whom they're helping then passes to another supervisor.
- A counselor may keep a conversation that's still theirs after their shift's end, even one that they
  ended by logging out. Setting a new shift doesn't bring back a keeping that logging out took back.
