# Notes

## Open questions about the spec

None.

## Rules that must always hold

1. An urgent ticket that nobody can take is shown to supervisors at once. Someone who can't sign in
   doesn't count as able to take it.
2. An urgent ticket never expires.
3. A volunteer who is owed a debriefing gets no new conversation until it's done.
4. A volunteer gets no new conversation off shift, in a shift's last 15 minutes, during a break, or
   before rating their last one. Only rest lowers their strain.
5. A trainee in a conversation always has a supervisor, and no supervisor backs more trainees at
   once than their limit. A supervisor who couldn't start a conversation for lack of rest or of time
   gets no new trainee, and nor does one who's giving or getting a debriefing.
6. The most urgent ticket is answered first, by one person, who has no other conversation. A volunteer
   who is available is given a ticket if there is one. Only a helper who takes over the conversation
   that they're helping with passes the queue by.
7. Nothing that a caller says, and nothing about who they are, is stored or logged.
8. A person's strain, ratings and debriefings are shown only to them, to supervisors and to
   coordinators. No reply shows them to anyone else, though something may be guessed from who is free
   or is given work.
9. Whatever the clock does, someone who has logged out isn't counted as free or among the supervisors
   on shift, and gets no conversation or trainee, until they set a shift again.
10. Every conversation that outlasts its counselor's or its supervisor's shift is shown to supervisors.
11. Taking a debriefing leaves no trainee with either of its two people while another supervisor has
    room.
12. An open call for help either has a helper whose shift hasn't reached its end, or is shown to
    supervisors.
13. A helper has one call and no conversation of their own, is in no debriefing, and gets no new
    trainee.
14. A ticket that's requeued during a call for help never expires.
15. No claim from the queue takes a kept conversation from its counselor.
16. A conversation is kept only by its present counselor's own choice.
17. Of one supervisor's trainees who are due to pass on, none is left behind for one with a less urgent
    caller.
18. An invitation that has been withdrawn never works again.

## Other rules that a user would notice

- A person has one role, which can't change during a shift. Coordinators can't change, disable or
  reinvite themselves.
- Disabling someone ends their shift, so their conversation has to be finished or requeued first, and
  their trainees need another supervisor.
- Logging out of any session, or being invited again, makes that moment the end of a person's shift.
  Neither is refused for their work: a conversation or a trainee is handed over, and a debriefing that
  they were giving is released. After logging out, their other sessions stay signed in. If the clock is
  then set back, the shift stays ended, though `shift_ends` still shows that moment.
- Inviting a disabled person again gets 409 `disabled`, and changes nothing. Enable them first.
- A trainee may take an urgent ticket, since a supervisor backs each of their conversations.
- A trainee needs a spare place with a supervisor even to take over from another trainee, so a
  handover between two shifts of trainees can stall.
- A trainee is told when no supervisor is free to back them. From that they may guess that one is
  resting or in a debriefing, and by timing a lone supervisor's break, their rating.
- A supervisor's limit can't be set below the number of trainees whom they're backing.
- An invitation lasts a week. Its sender's logging out or changing their password doesn't withdraw it.
- A code that still worked under an older build goes on working, even if its sender had been invited
  again there, or had lost their rights and got them back.
- A shift ends by itself within about a minute of its planned end, once it has no conversation and no
  trainees. A shift of 15 minutes or less gets no conversation.
- Nobody can end a break early, and neither a new shift nor a debriefing shortens it or lowers strain.
- Rest counts from the end of a conversation, however late it's rated.
- A conversation that's handed over or requeued has to be rated too.
- A requeued ticket has its old place in the queue, and its time to expire starts again.
- A ticket doesn't expire during a conversation, and can only be withdrawn while it's waiting.
- The log says who used which route to write, and whose access was changed. It names no ticket, and
  doesn't say who was debriefed.
- A closed ticket is deleted after 30 days. It doesn't record who took it, or their rating.
- Only the supervisor who took a debriefing can finish it, though any supervisor can release it.
- A supervisor gives one debriefing at a time, on shift and not during a break. Meanwhile they get
  no new trainee or ticket. The job is released if their shift ends.
- A supervisor who's owed a debriefing can still back trainees, debrief others and answer a call for
  help, after their break, but can't take the conversation over. Once their own job is taken, they get
  no new trainee, job or call.
- If there isn't room for all the trainees when a debriefing is taken, those of the person who
  gets it pass on first.
- Supervisors don't count as capacity, in the alerts or in the demand figures.
- An urgent conversation that needs a handover is an alert while nobody is free to take it, and in any
  case once its counselor or its supervisor has 13 minutes or less of their shift left.
- A call for help ignores any body that's sent with it, and isn't refused for one.
- Releasing a call that has no helper changes nothing, and gets 200. A helper who answers their call
  again gets 409 `already_taken`.
- Helping doesn't stop a supervisor from leaving or being disabled, and their strain fades meanwhile.
- A helper who moves the end of their shift before it comes stays the helper.
- In a helper's last 15 minutes, the trainee whom they're helping passes to another supervisor like
  any other, and the call keeps its helper.
- A kept conversation is an alert from its shift's planned end, whatever its urgency, and while it has
  an unanswered call for help. It stays kept, and out of the queue.
- A counselor may keep a conversation that's still theirs after their shift's end, even one that they
  ended by logging out. Setting a new shift doesn't bring back a keeping that logging out took back.
- Keeping a conversation, or taking that back, ignores any body that's sent with it.
- An older build didn't save why a shift ended, so any that it had found to be over stays ended.
