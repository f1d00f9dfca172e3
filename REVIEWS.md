# Reviews

## 2027-01-08, of 289b696

One small bug. I found no lost data, panic or wrong assignment.

### The bug

**The alert stream doesn't tell of a change to an urgent ticket that's past the first 50 alerts.**

- **Input.** sam is a supervisor, and vera is a volunteer with a shift of 240 minutes. Add 50 routine
  tickets and then an urgent one, which vera claims. Raise the 50 to urgent. vera cuts her shift to 10
  minutes, so `/alerts?limit=200` has 51 tickets, and hers is last, as `needs_handover`. sam opens
  `/alerts/events` and reads its first event. Well before the next reminder, vera requeues her ticket.
- **Right answer.** An event within a second. README.md promises one "when the alerts change", and this
  urgent caller now has nobody. It's case 8 of the ticket in b71be2a, with a longer list.
- **What it did.** `/alerts` showed the ticket as `waiting` at once, but no event came until the
  reminder, 26 s later. With 49 routine tickets in place of 50, one came in 0.1 s.

### For the owner to decide

I saw each of these. Most are named in README.md or NOTES.md, but each could hurt someone.

1. **Should a kept conversation be an alert after its shift's end?** It is, though the ticket says that
   it drops out of the alerts (the open question in NOTES.md). Without that, nobody would be told if its
   counselor vanished. Five hours on, an urgent one was still kept, and both a volunteer's claim and a
   supervisor's got 409 `nothing_waiting`. It has to be requeued first.
2. **Should someone who has logged out be able to keep a conversation?** From a second session, with no
   new shift, vera took her urgent ticket back out of the queue. It stayed an alert.
3. **Should `/demand` count a supervisor who has gone?** The only supervisor logged out while backing a
   trainee. `supervisors_on_shift` stayed 1, while `/roster` called him `off_shift`. The trainee's ticket
   was an alert, and he was given no new trainee.
4. **Should a trainee move once another supervisor is free?** sam took a debriefing while backing tom on
   an urgent ticket, and sue came on shift just after. Ten minutes later sam still backed tom, sue was
   idle, and there was no alert.
5. **Should a late handover be an alert while nothing can be saved?** On a simulated full disk, an urgent
   conversation that wasn't kept, with 10 minutes of its shift left, was no alert. NOTES.md has it shown
   from 13 minutes. It was one after the shift's end. A call for help and a logout were refused too.

### What I tried

- **On the built server:** README.md's walk-through; 21 odd names; old, repeated and withdrawn
  invitations; demoting and disabling the first coordinator; repeated idempotency keys; a caller's words
  in paths, headers and bodies; and data saved by the build before keeping.
- **Two at once:** 150 races of keeping against logging out or a new invitation, and requests whose body
  arrived after their session had ended.
- **20,000 random requests,** with kills between them. After each, I checked keeping, handovers, trainee
  limits, and the alerts' order, pages and count against the rules. No time was skipped in these.
- **Size:** 900 people on shift, 20,000 urgent tickets, 500 kept conversations past their shifts' ends and
  100 streams. `/alerts` took 4 ms, a claim 15 ms and `/demand` 46 ms, and a kill changed no alert.
- **In simulated scenes:** a power loss with five hours down, a full disk, a clock set back an hour, an
  invitation 400 days old, and rating a ticket that had been deleted.

### What's called proved

In a scratch copy, all 169 claims were still proved with these two slips. The test of random days
catches each, and README.md now says that they're only tested.

- Logging out leaves the shift running for someone who has a rating due and no conversation.
- Raising a ticket ends its keeping.
