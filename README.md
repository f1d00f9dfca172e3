# Helpline Load and Recovery

An HTTP service that assigns waiting helpline conversations by urgency, protects volunteers'
recovery time, and keeps a supervisor available to every trainee. It holds the queue and not the
conversations: a ticket is an id and an urgency, and intake keeps that id with the call.

The numbers for strain, breaks, debriefings, handovers and expiry are a programmer's guesses. **A
clinical lead must check them before real use.**

## Running it

    stet build
    COORDINATOR_NAME=cora COORDINATOR_PASSWORD='a long password' tmp/main

It listens on 127.0.0.1:8080 (`HOST`, `PORT`) and saves in data/ (`DATA`). The two settings above add
the first coordinator, and aren't needed again. In another shell, this invites two people and takes
a ticket from intake to its rating:

    api() { curl -s -X "$2" "127.0.0.1:8080$3" -H "Authorization: Bearer $1" ${4:+--json} ${4:+"$4"}; echo; }
    field() { python3 -c "import json, sys; print(json.load(sys.stdin)['$1'])"; }
    log_in() { curl -s 127.0.0.1:8080/login -d "name=$1&password=a long password" | field token; }
    hire() {
      code=$(api $cora POST /people '{"name": "'$1'", "role": "'$2'"}' | field code)
      curl -s 127.0.0.1:8080/join --json '{"code": "'$code'", "password": "a long password"}'
      log_in $1
    }

    cora=$(log_in cora); ivy=$(hire ivy intake); vera=$(hire vera volunteer)
    id=$(api $ivy POST /tickets '{"urgency": "urgent"}' | field id)
    api $cora GET /alerts                                       # nobody is on shift, so it's here
    api $vera PUT /me/shift '{"ends_in_minutes": 240}'
    api $vera POST /queue/claim
    api $vera POST /tickets/$id/finish
    api $vera POST /tickets/$id/rating '{"heaviness": 5}'       # strain 50, and a debriefing is owed
    api $vera POST /queue/claim                                 # 409 debriefing_owed

An older build can't open what this one saves, so back up before you upgrade.

## How it works

- **The queue** is in order of urgency (`urgent`, `elevated`, `routine`), and then of arrival. A
  routine ticket expires after an hour of waiting, an elevated one after two, and an urgent one never.
- **Strain.** Each conversation has to be rated before the next. Strain fades by a point for every
  two minutes outside a conversation.

  | Heaviness | 1 | 2 | 3 | 4 | 5 |
  |-|-|-|-|-|-|
  | Points of strain | 5 | 10 | 20 | 35 | 50 |
  | Shortest break, in minutes | 2 | 2 | 5 | 10 | 15 |

- **A break** follows each conversation, and goes on until strain is down to 50.
- **A debriefing** is owed after a rating of 5, at a strain of 70, or on request. It's a job that a
  supervisor takes and finishes, and until then that person gets no new conversation. As the job
  is taken, the trainees of both people pass to other supervisors who have room. That happens only
  once: a trainee for whom there's no room stays, and their conversation isn't queued, even if another
  supervisor is free a moment later.
- **A trainee's** conversation is backed by the free supervisor who has the most room. A supervisor's
  limit starts at 2. They can leave, or take a ticket, only if others have room for their trainees.
- **Handovers.** In a shift's last 15 minutes, its person gets no new conversation or trainee. Their
  conversation goes back in the queue as `needs_handover`, and stays theirs until someone claims it.
  Their trainees move to other supervisors, or if there's no room, those conversations are queued too.
- **Trainees pass on** in order of their tickets' present urgency, and then of arrival.
- **Keeping.** A volunteer or a supervisor may keep their conversation, to see it through. The ticket
  then has `"is_kept": true`, and stays `in_conversation` and out of the queue, however little of their
  shift is left. The shift's end doesn't move, and moving it doesn't end the keeping. That ends when they
  take it back, log out or are invited again, or when the conversation is finished, requeued or taken
  over by a helper. A kept conversation is an alert only while it has an unanswered call for help, or
  once the shift has reached its planned end. No claim gets it even then, but it can be requeued.
- **A call for help** comes from a ticket's counselor. While it's open the ticket has `help`, with
  `called_at` and, once a supervisor has answered, the `helper`'s name. They must be as free as for
  taking a debriefing, and their trainees pass on in the same way, but for the one whom they're
  helping. A helper is `helping`, and gets no ticket, trainee, debriefing or other call. Helping needs
  no rating. The call is unanswered again once it's released or their shift ends. It stays open through
  a handover, and ends if the helper takes over or the conversation is finished. Requeueing ends it
  too, and makes the ticket urgent.
- **Alerts** begin with the unanswered calls for help, oldest first and then by their tickets' arrival.
  Next are the urgent tickets in the queue beyond those that volunteers and trainees are free to
  claim, and any that has waited two minutes, for an answer or for a handover. After those, by
  urgency and then arrival, come the other conversations whose counselor's or supervisor's shift
  has reached its planned end, however many people are free. A ticket is listed only once. A supervisor
  may claim only an urgent ticket, and may raise one to take it. After that, or a take-over, they have
  the same ratings, breaks and debriefings as a volunteer.

## Limits

- The order in which trainees pass on is only among one supervisor's trainees, and nobody is moved to
  make room. So a trainee with an urgent caller can be left without a place while another supervisor's
  trainee, with a routine one, gets or keeps one.
- A login runs out after 30 days, even during a shift, and the shift goes on.
- While nothing can be saved, a handover that falls due is no alert until the shift's end.
- A clock that's set back lengthens shifts, breaks and waits, and puts off the next try at moving a
  trainee. But a shift that was ended by logging out, or by being invited again, stays ended until that
  person sets another, and the conversations that outlast it stay alerts.

## Routes

Send JSON, and the token from `/login` as a bearer token. A write may have an `idempotency-key`
header. A refusal is `{"error": code, "message": …}`. A list is `{"items": […], "next": …}`, and takes
`?limit=` (up to 200) and `?from=` (the last page's `next`).

| Who | Route | Body, or what it does |
|-|-|-|
| Anyone | `POST /join` | `code`, `password` |
| | `POST /login` | `name`, `password` |
| | `GET /healthz` | |
| Everyone signed in | `GET /me` | Availability, strain, break, shift, `ticket`, and the ticket that they're `helping_with` |
| | `PUT /me/password` | `old_password`, `new_password` |
| | `POST /logout` | Ends this session and the person's shift, and hands their work over |
| Intake, supervisors | `POST /tickets` | `urgency` |
| | `POST /tickets/:id/withdraw` | The caller has left. An urgent ticket takes a supervisor |
| Those, and coordinators | `GET /queue`, `GET /tickets/:id` | |
| Volunteers, trainees, supervisors | `PUT /me/shift` | `ends_in_minutes`, 1 to 1440. Starts a shift, or moves its end |
| | `DELETE /me/shift` | |
| | `POST /queue/claim` | The next ticket, or 409 with the reason |
| | `POST /tickets/:id/finish` | |
| | `POST /tickets/:id/rating` | `heaviness`, and optionally `wants_debriefing` |
| Its counselor | `POST /tickets/:id/help` | Calls for help, and takes no text |
| Its counselor, unless a trainee | `POST /tickets/:id/keep` | Keeps the conversation from being handed over |
| | `DELETE /tickets/:id/keep` | Takes that back |
| Its counselor or helper | `DELETE /tickets/:id/help` | Ends the call |
| Its counselor, intake, supervisors | `PUT /tickets/:id/urgency` | `urgency`, which can only go up |
| Its counselor, supervisors, coordinators | `POST /tickets/:id/requeue` | Ends a conversation that can't go on, and puts its ticket back |
| Supervisors | `POST /debriefings/:id/take`, `…/finish`, `…/release` | The id is that of the person who's owed it |
| | `POST /tickets/:id/help/answer` | Makes them the call's helper |
| | `POST /tickets/:id/help/release` | Leaves the call unanswered again |
| | `POST /tickets/:id/help/take-over` | Its helper becomes its counselor |
| Supervisors, coordinators | `GET /alerts` | |
| | `GET /alerts/events` | A server-sent event within a second of a change to any page of the alerts, and every 30 s while there are any. While there are over 50, a change to any ticket sends one |
| | `GET /debriefings`, `GET /roster` | The jobs, and everyone who's on shift |
| | `GET /demand` | `is_overloaded`, the `shortfall` of people, and the counts behind it. `supervisors_on_shift` counts those whose shift hasn't reached its end, however busy they are |
| Coordinators | `GET /people`, `POST /people` | `name`, `role`. The reply has a `code` to hand over |
| | `PATCH /people/:id` | Any of `role`, `trainee_limit` (0 to 100) and `is_disabled` |
| | `POST /people/:id/invitation` | A new `code`, for a forgotten password |

The roles are `coordinator`, `intake`, `supervisor`, `volunteer` and `trainee`. Whoever holds a code
can use it, so a coordinator could sign in as anyone by inviting them again.

Disabling a coordinator, giving them another role or inviting them again withdraws, for good, every
unused code that they've sent. Joining with one gets 403 `bad_code`. The person whom it invited stays
in `/people`, and can be invited again.

## What's proved, and what's tested

Proved of every route and job, and checked again before each change is saved (src/invariants.stet):

- An open urgent ticket is never expired, deleted or made less urgent. Only its counselor's finishing
  or a supervisor's withdrawal closes it.
- Someone who's owed a debriefing gets no new conversation. Only the supervisor who took the job can
  clear it, and they can only take another person's, while they're on shift and free.
- Nobody gets a conversation off shift, in a shift's last 15 minutes, with a debriefing to give, with
  a rating due, during the shortest break that their rating set, or with a strain over 50.
- Someone leaves a conversation with the strain that they brought to it, and has to rate it. A rating
  saves the points and the break of one column in the table above. One that saves those of a 5, or
  leaves a strain of 70, is saved with a debriefing. Nothing else changes their saved strain or break.
- A trainee's conversation always has a supervisor, who has no conversation of their own. When they're
  given the trainee, that supervisor is rested, isn't giving or getting a debriefing, and has over 15
  minutes of their shift left. If nobody relieves them, they stay on the ticket even after their time
  is up or they log out.
- Taking a debriefing leaves no trainee with either of its two people while another supervisor has
  room. That it isn't refused for lack of room, and queues no conversation, is only tested.
- A trainee who passes on has a more urgent ticket than each who stays with that supervisor, or one
  that's as urgent and arrived first. The one exception is a trainee who stays as their call is answered.
- No supervisor backs more trainees at once than their limit.
- Nobody has two conversations at once.
- A call for help keeps its first `called_at`. It ends only by an act of its counselor or its helper,
  or by its ticket going back to the queue as urgent, which then never expires.
- A supervisor answers a call only for themselves, while they're on shift and rested, and aren't in a
  conversation, a debriefing or another call. While they help, they're given no conversation or trainee,
  and no part in a debriefing. Ending their shift, or setting a new one after its planned end, leaves
  them with no call.
- No claim from the queue takes a kept conversation. It passes straight to another counselor only when
  its helper takes over.
- Only its present counselor can make a conversation kept, and the next one never inherits that.
- Once someone has no shift, or theirs was cut short, no job and no other person can start one for them.
- An invitation records its sender's tenure. Disabling them, enabling them or giving them another role
  begins a new one, and an old one never comes back. That inviting them again always does too, and that
  a code from an old tenure is refused, is only tested.

Proved of the functions that the routes call. That each route passes them the right person and time,
and sends what they return, is only tested:

- **Claims.** A volunteer who is available isn't refused while there's a ticket in the queue. Nor is a
  trainee while a supervisor has room, or a supervisor who backs nobody while a ticket is urgent. No
  other ticket in the queue is more urgent than the one that they get. The order of arrival and the
  claim of a supervisor who has trainees to pass on are only tested.
- **Ratings.** A rating that's due isn't refused, and saves the points and the break of the heaviness
  that was given. A request leaves a debriefing owed. The strain and the break's end that a person is
  shown are only tested.
- **Logging out, or being invited again.** It leaves a person keeping no conversation. Whatever the
  clock says next, they're neither free nor on shift, and each conversation that they still take or back
  has outlasted a shift. That no act of their own undoes this, but for setting a shift, is only tested.
  So is a logout that an older build saved.
- **Supervisors on shift.** `/demand` counts just those whose shift hasn't reached its end.
- **Keeping.** Only a ticket's counselor can keep it or take that back, and they're refused for nothing
  but their role. Keeping takes the ticket out of the queue, and taking it back with 15 minutes or less
  of the shift left queues it at once. Moving a shift's end doesn't end a keeping, and nor does the job
  that arranges handovers. That it lasts through other changes, such as raising the ticket, is only
  tested. So are refusing a trainee, the ticket's place in the queue and what it shows.
- **Calls for help.** A ticket's counselor is never refused a call, anyone else is, and calling again
  changes nothing. Answering never changes who backs the trainee being helped, and leaves the helper no
  other trainee while another supervisor has room. That a free supervisor's answer or take-over isn't
  refused, which refusal is given, and what the ticket, `/me` and `/roster` show are only tested.
- **Alerts.** The first page of `/alerts` has these, in this order, or else is full and has a `next`:
  1. Every unanswered call for help, including one whose helper's shift has reached its end.
  2. Every other urgent ticket that has waited two minutes in the queue.
  3. Every other conversation that has outlasted a shift, even a kept one.

  Unless it's full, it also has at least as many alerts as there are urgent tickets that no volunteer or
  trainee is free to claim. The count in `/demand` is at least that too, and is at least the number of
  the first and third kinds together. The only other alerts are urgent tickets in the queue, while too
  few people are free.

  The exact count, the order among calls and among conversations, that a call's ticket is listed only
  once, that later pages miss nothing, which tickets are shown when only some can be taken, and the
  stream's events are only tested. That an urgent conversation is queued, and so shown, before its
  shift's end is only tested too.
- **Privacy** (src/privacy.stet). Given the same tickets and shifts, what intake, a volunteer or a
  trainee gets from a read of the helpline's data, even a refusal, doesn't depend on another person's
  strain, rating or debriefing. Nor does what their changes to tickets, calls, keeping, ratings and shifts
  save or refuse. Who is named on a ticket can depend on those, since they decide who's given work.
  For a trainee, the proof leaves out supervisors' strain, and which of them are giving debriefings
  (see NOTES.md). For a claim, it covers the choice of ticket and supervisor, and not the saving. It
  covers only the routes that are listed there, and says nothing of timing. A test compares every
  route's replies after two ratings.

The proofs assume that Stet's store works, and say nothing of a request that panics. All else is
only tested: expiry times, when a conversation is queued for a handover, the other demand figures,
who may use each route, that someone who can't sign in isn't counted as free, that a ticket can't be
withdrawn during its conversation, that a caller's words are neither saved nor logged, and what
survives a crash. The tests include calls at the same time, disk faults, random days beside a plain
model, and 20,000 tickets and 100 alert streams through the built server.
