# Reviews

## 2027-01-08, of 289b696

One small bug. I found no lost data, panic or wrong assignment.

### The bug

**The alert stream doesn't tell of a change to an urgent ticket that's past the first 50 alerts.**

- **Input.** sam is a supervisor, and vera is a volunteer with a shift of 240 minutes. Add 50 routine
  tickets and then an urgent one, which vera claims. Raise the 50 to urgent. vera cuts her shift to 10
  minutes, so `/alerts?limit=200` has 51 tickets, and hers is last, as `needs_handover`. sam opens
  `/alerts/events` and reads its first event. Well before the next reminder, vera requeues her ticket.
- **Right answer.** An event within a second. README.md promises one "when the alerts change", and this
  urgent caller now has nobody. It's case 8 of the ticket in b71be2a, with a longer list.
- **What it did.** `/alerts` showed the ticket as `waiting` at once, but no event came until the
  reminder, 26 s later. With 49 routine tickets in place of 50, one came in 0.1 s.

### For the owner to decide

I saw each of these. Most are named in README.md or NOTES.md, but each could hurt someone.

1. **Should a kept conversation be an alert after its shift's end?** It is, though the ticket says that
   it drops out of the alerts (the open question in NOTES.md). Without that, nobody would be told if its
   counselor vanished. Five hours on, an urgent one was still kept, and both a volunteer's claim and a
   supervisor's got 409 `nothing_waiting`. It has to be requeued first.
2. **Should someone who has logged out be able to keep a conversation?** From a second session, with no
   new shift, vera took her urgent ticket back out of the queue. It stayed an alert.
3. **Should `/demand` count a supervisor who has gone?** The only supervisor logged out while backing a
   trainee. `supervisors_on_shift` stayed 1, while `/roster` called him `off_shift`. The trainee's ticket
   was an alert, and he was given no new trainee.
4. **Should a trainee move once another supervisor is free?** sam took a debriefing while backing tom on
   an urgent ticket, and sue came on shift just after. Ten minutes later sam still backed tom, sue was
   idle, and there was no alert.
5. **Should a late handover be an alert while nothing can be saved?** On a simulated full disk, an urgent
   conversation that wasn't kept, with 10 minutes of its shift left, was no alert. NOTES.md has it shown
   from 13 minutes. It was one after the shift's end. A call for help and a logout were refused too.

### What I tried

- **On the built server:** README.md's walk-through; 21 odd names; old, repeated and withdrawn
  invitations; demoting and disabling the first coordinator; repeated idempotency keys; a caller's words
  in paths, headers and bodies; and data saved by the build before keeping.
- **Two at once:** 150 races of keeping against logging out or a new invitation, and requests whose body
  arrived after their session had ended.
- **20,000 random requests,** with kills between them. After each, I checked keeping, handovers, trainee
  limits, and the alerts' order, pages and count against the rules. No time was skipped in these.
- **Size:** 900 people on shift, 20,000 urgent tickets, 500 kept conversations past their shifts' ends and
  100 streams. `/alerts` took 4 ms, a claim 15 ms and `/demand` 46 ms, and a kill changed no alert.
- **In simulated scenes:** a power loss with five hours down, a full disk, a clock set back an hour, an
  invitation 400 days old, and rating a ticket that had been deleted.

### What's called proved

In a scratch copy, all 169 claims were still proved with these two slips. The test of random days
catches each, and README.md now says that they're only tested.

- Logging out leaves the shift running for someone who has a rating due and no conversation.
- Raising a ticket ends its keeping.

## 2027-01-08, a second review, of 9ee280d

One more bug, which needs the machine's clock to be set back. I found no panic. The code hasn't changed
since the review above, so its bug and its questions are still open.

### The bug

**After the clock is set back, a supervisor who has logged out is free again, and is given a trainee.**

- **Input,** in a simulated scene. sam is a supervisor, and tom and tia are trainees, all with shifts of
  240 minutes. tom claims a routine ticket. sam logs out (204), and that ticket is an alert. The clock
  goes back an hour, by `move_clock(-1h)`, as when a fast one is put right. An urgent ticket is added,
  and tia claims.
- **Right answer.** Both tickets are alerts, and tia gets 409 `no_supervisor`, which is what happens if
  the clock is left alone. By rule 9 in NOTES.md, sam gets no trainee until he sets a shift again.
- **What it did.** `/roster` had sam as `available`, and `/alerts` was empty. tia was given the urgent
  caller, with sam as her supervisor, and there was no alert for the next hour. A step back of 20 minutes
  gave her the ticket too.

### For the owner to decide

I saw each of these, and each could hurt someone.

1. **Should a spare place go to the trainee with the most urgent caller?** sam backed tom on a routine
   ticket and tia on a later, urgent one, and logged out. sue had room for one, and was given tom. tia
   stayed with sam, who had gone. Her ticket was an alert, but sue's claim got 409 `backing_trainees`.
2. **Should supervisors see who has gone home with a rating due?** vera's urgent conversation was claimed
   from her after her shift's end, and she didn't rate it. Two minutes later she was off `/roster`, and
   no debriefing was owed. Someone who's moved to intake with a rating due can't give it (403), and so
   can't ask for a debriefing.
3. **Should a session be able to run out during a shift?** It does, 30 days after its login, which
   neither README.md nor NOTES.md says. The only supervisor then got 401 from `/alerts` and `/logout`.
   His shift went on, and a trainee was given an urgent ticket with him as her supervisor.
4. **Should a very long conversation be an alert?** val claimed an urgent ticket at the start of an
   eight-hour shift, and sent nothing more. Seven hours later it was `in_conversation`, and no alert.
5. **Should disabling a coordinator withdraw their invitations for good?** Say that a thief, signed in as
   cleo, invites a new coordinator and keeps the code. It gets 403 while cleo is disabled. But to give her
   the account back, cora has to enable her and invite her again, and after that the code worked.
6. **Should a break, or the two minutes before an alert, grow when the clock is set back?** Fifty minutes
   after a step back of an hour, vera was still on a two-minute break that had already ended. An urgent
   ticket that a free volunteer hadn't claimed had been an alert, and no longer was.

### What I tried

- **Real time:** 19 minutes of random work on the built server, by 74 people with short shifts, through
  seven restarts. After each of 6,894 steps, I checked strain, the ends of breaks, when handovers began,
  when trainees moved and shifts ended, the queue's order, and that calls and late conversations were
  alerts. All were right.
- **The data's files:** cut short, emptied, removed, with a bit flipped, behind a link, replaced while in
  use and opened by a second server. Each either refused or lost no ticket, but for a journal that was
  cut short after a kill. That opened with 83 of its 200 tickets, and logged that it had removed a torn
  end. Data from f245400, the first saved layout, opened unchanged.
- **Input:** 4,000 damaged cursors on each of the five lists, odd and long ids, and odd JSON. Of 7,961
  Unicode names, 119 were refused, and the rest were invited again, joined and logged in.
- **Accounts:** 25 sessions for one person, restarts with other values of `COORDINATOR_NAME`, and 40
  races of a login and a new password against a new invitation.
- **Size:** 1,001 supervisors and 600 trainees. `/demand` took 0.4 s, and a logout that passed on 100
  trainees took 0.25 s.
- **In simulated scenes:** raising a ticket as it expires on a slow disk, failing syncs, the log of a job
  that's stuck on a full disk, and a debriefing that outlasts its giver's shift.
