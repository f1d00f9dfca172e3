# Helpline Load and Recovery

This HTTP service helps a crisis helpline answer quickly without wearing out its volunteers. It gives
out waiting callers by urgency, makes people rest after heavy conversations, and keeps a supervisor
available to every trainee. It holds the queue and not the conversations: a caller's **ticket** is
just an id and an urgency, and nothing that they say is stored.

The numbers for strain, breaks, debriefings, handovers and expiry are a programmer's guesses. **A
clinical lead must check them before real use.**

## Who uses it

Each person has one of five roles.

- `intake` staff add a ticket for each caller, and keep its id with the call.
- A `volunteer` starts a shift, claims the next ticket, talks to the caller, and then rates how heavy
  that was. Ratings add to their **strain**, a score that fades with rest.
- A `trainee` does the same, but only while a supervisor **backs** them. That supervisor is named on
  the ticket, and stands by for as long as the conversation lasts.
- A `supervisor` backs trainees, answers calls for help, and gives **debriefings**, in which someone
  talks a heavy conversation over. They also watch the **alerts**, the tickets that need them now.
- A `coordinator` invites and manages people, and sees when there are too few for the demand.

Whoever is talking to a ticket's caller is its **counselor**. That can be a volunteer, a trainee or a
supervisor.

## Running it

Build the server and start it:

    stet build
    COORDINATOR_NAME=cora COORDINATOR_PASSWORD='a long password' tmp/main

Those two settings add the first coordinator, and aren't needed again. The server listens on
127.0.0.1:8080 and saves in data/, unless you set `HOST`, `PORT` or `DATA`.

This example invites two people, and takes a ticket from intake to its rating. Run it in another
shell. It needs Python 3, and curl 7.82 or later.

    api() { curl -s -X "$2" "127.0.0.1:8080$3" -H "Authorization: Bearer $1" ${4:+--json} ${4:+"$4"}; echo; }
    field() { python3 -c "import json, sys; print(json.load(sys.stdin)['$1'])"; }
    log_in() { curl -s 127.0.0.1:8080/login -d "name=$1&password=a long password" | field token; }
    hire() {
      code=$(api $cora POST /people '{"name": "'$1'", "role": "'$2'"}' | field code)
      curl -s 127.0.0.1:8080/join --json '{"code": "'$code'", "password": "a long password"}'
      log_in $1
    }

    cora=$(log_in cora); ivy=$(hire ivy intake); vera=$(hire vera volunteer)
    id=$(api $ivy POST /tickets '{"urgency": "urgent"}' | field id)
    api $cora GET /alerts
    api $vera PUT /me/shift '{"ends_in_minutes": 240}'
    api $vera POST /queue/claim
    api $vera POST /tickets/$id/finish
    api $vera POST /tickets/$id/rating '{"heaviness": 5}'
    api $vera POST /queue/claim

Nobody is on shift at first, so the ticket is an alert. vera then starts a shift, claims the ticket and
finishes it. Her rating of 5 gives her a strain of 50 and calls for a debriefing, so her second claim
is refused with `debriefing_owed`.

## How it works

- **The queue** is in order of urgency (`urgent`, `elevated`, `routine`), and then of arrival. A
  routine ticket expires after an hour of waiting, an elevated one after two, and an urgent one never.
- **Strain.** Each conversation has to be rated before the next. Strain fades by a point for every
  two minutes outside a conversation.

  | Heaviness | 1 | 2 | 3 | 4 | 5 |
  |-|-|-|-|-|-|
  | Points of strain | 5 | 10 | 20 | 35 | 50 |
  | Shortest break, in minutes | 2 | 2 | 5 | 10 | 15 |

- **A break** follows each conversation, and goes on until strain is down to 50.
- **A debriefing** is owed after a rating of 5, at a strain of 70, or on request. It's a job that a
  supervisor takes and finishes, and until then that person gets no new conversation. As the job
  is taken, the trainees of both people pass to other supervisors who have room. That happens only
  once: a trainee for whom there's no room stays, and their conversation isn't queued, even if another
  supervisor is free a moment later.
- **A trainee's** conversation is backed by the free supervisor who has the most room. A supervisor's
  limit starts at 2. They can leave, or take a ticket, only if others have room for their trainees.
- **Handovers.** In a shift's last 15 minutes, its person gets no new conversation or trainee. Their
  conversation goes back in the queue as `needs_handover`, and stays theirs until someone claims it.
  Their trainees move to other supervisors, or if there's no room, those conversations are queued too.
- **Trainees pass on** in order of their tickets' present urgency, and then of arrival.
- **Keeping.** A volunteer or a supervisor may keep their conversation, to see it through. The ticket
  then has `"is_kept": true`, and stays `in_conversation` and out of the queue, however little of their
  shift is left. The shift's end doesn't move, and moving it doesn't end the keeping. That ends when they
  take it back, log out or are invited again, or when the conversation is finished, requeued or taken
  over by a helper. A kept conversation is an alert only while it has an unanswered call for help, or
  once the shift has reached its planned end. No claim gets it even then, but it can be requeued.
- **A call for help** comes from a ticket's counselor. While it's open the ticket has `help`, with
  `called_at` and, once a supervisor has answered, the `helper`'s name. They must be as free as for
  taking a debriefing, and their trainees pass on in the same way, but for the one whom they're
  helping. A helper is `helping`, and gets no ticket, trainee, debriefing or other call. Helping needs
  no rating. The call is unanswered again once it's released or their shift ends. It stays open through
  a handover, and ends if the helper takes over or the conversation is finished. Requeueing ends it
  too, and makes the ticket urgent.
- **Alerts** begin with the unanswered calls for help, oldest first and then by their tickets' arrival.
  Next are the urgent tickets in the queue beyond those that volunteers and trainees are free to
  claim, and any that has waited two minutes, for an answer or for a handover. After those, by
  urgency and then arrival, come the other conversations whose counselor's or supervisor's shift
  has reached its planned end, however many people are free. A ticket is listed only once. A supervisor
  may claim only an urgent ticket, and may raise one to take it. After that, or a take-over, they have
  the same ratings, breaks and debriefings as a volunteer.
- **Invitations.** A coordinator hands each new person a code, with which they choose a password.
  Whoever holds a code can use it, so a coordinator could sign in as anyone by inviting them again.
  Disabling a coordinator, giving them another role or inviting them again withdraws, for good, every
  unused code that they've sent. Joining with one gets 403 `bad_code`. The person whom it invited stays
  in `/people`, and can be invited again.

## Limits

- The order in which trainees pass on is only among one supervisor's trainees, and nobody is moved to
  make room. So a trainee with an urgent caller can be left without a place while another supervisor's
  trainee, with a routine one, gets or keeps one.
- A login runs out after 30 days, even during a shift, and the shift goes on.
- While nothing can be saved, a handover that falls due is no alert until the shift's end.
- A clock that's set back lengthens shifts, breaks and waits, and puts off the next try at moving a
  trainee. But a shift that was ended by logging out, or by being invited again, stays ended until that
  person sets another, and the conversations that outlast it stay alerts.

## Routes

Send JSON, and the token from `/login` as a bearer token. A write may have an `idempotency-key`
header. A refusal is `{"error": code, "message": …}`. A list is `{"items": […], "next": …}`, and takes
`?limit=` (up to 200) and `?from=` (the last page's `next`).

| Who | Route | Body, or what it does |
|-|-|-|
| Anyone | `POST /join` | `code`, `password` |
| | `POST /login` | `name`, `password` |
| | `GET /healthz` | |
| Everyone signed in | `GET /me` | Availability, strain, break, shift, `ticket`, and the ticket that they're `helping_with` |
| | `PUT /me/password` | `old_password`, `new_password` |
| | `POST /logout` | Ends this session and the person's shift, and hands their work over |
| Intake, supervisors | `POST /tickets` | `urgency` |
| | `POST /tickets/:id/withdraw` | The caller has left. An urgent ticket takes a supervisor |
| Those, and coordinators | `GET /queue`, `GET /tickets/:id` | |
| Volunteers, trainees, supervisors | `PUT /me/shift` | `ends_in_minutes`, 1 to 1440. Starts a shift, or moves its end |
| | `DELETE /me/shift` | |
| | `POST /queue/claim` | The next ticket, or 409 with the reason |
| | `POST /tickets/:id/finish` | |
| | `POST /tickets/:id/rating` | `heaviness`, and optionally `wants_debriefing` |
| Its counselor | `POST /tickets/:id/help` | Calls for help, and takes no text |
| Its counselor, unless a trainee | `POST /tickets/:id/keep` | Keeps the conversation from being handed over |
| | `DELETE /tickets/:id/keep` | Takes that back |
| Its counselor or helper | `DELETE /tickets/:id/help` | Ends the call |
| Its counselor, intake, supervisors | `PUT /tickets/:id/urgency` | `urgency`, which can only go up |
| Its counselor, supervisors, coordinators | `POST /tickets/:id/requeue` | Ends a conversation that can't go on, and puts its ticket back |
| Supervisors | `POST /debriefings/:id/take`, `…/finish`, `…/release` | The id is that of the person who's owed it |
| | `POST /tickets/:id/help/answer` | Makes them the call's helper |
| | `POST /tickets/:id/help/release` | Leaves the call unanswered again |
| | `POST /tickets/:id/help/take-over` | Its helper becomes its counselor |
| Supervisors, coordinators | `GET /alerts` | |
| | `GET /alerts/events` | A server-sent event within a second of a change to any page of the alerts, and every 30 s while there are any. While there are over 50, a change to any ticket sends one |
| | `GET /debriefings`, `GET /roster` | The jobs, and everyone who's on shift |
| | `GET /demand` | `is_overloaded`, the `shortfall` of people, and the counts behind it. `supervisors_on_shift` counts those whose shift hasn't reached its end, however busy they are |
| Coordinators | `GET /people`, `POST /people` | `name`, `role`. The reply has a `code` to hand over |
| | `PATCH /people/:id` | Any of `role`, `trainee_limit` (0 to 100) and `is_disabled` |
| | `POST /people/:id/invitation` | A new `code`, for a forgotten password |

## Upgrading

Back up the data first. This build opens an older one's data, but an older build may not open what
this one saves.

Two things matter if your data is from a build that didn't yet withdraw invitations for good:

- It doesn't say why a shift ended. So any shift that the old build had found to be over stays ended,
  even if the clock is set back.
- A code that still worked goes on working for the rest of its week, even if its sender had been
  invited again, or had lost their rights and got them back. **If a coordinator's account was misused
  before the upgrade, have another coordinator disable it and enable it again afterward.** To do that,
  send `PATCH /people/:id` with `{"is_disabled": true}`, and then with `{"is_disabled": false}`. That
  withdraws all of its unused codes. Anyone who has already joined stays, so check `/people` too.

## What's proved, and what's only tested

`stet prove --thorough` runs the proofs, and `stet test --thorough --scripts` runs the tests. Each rule
is checked in one of three ways:

- **Proved:** no route or job can break it. It's also checked before each save (src/invariants.stet).
- **Proved in a file:** it holds of the functions there. That the routes pass those the right person
  and time, and send what they return, is only tested.
- **Only tested:** it holds in the tests. Treat any rule that this table leaves out as only tested.

| Subject | Rule | Check |
|-|-|-|
| Queue | An open urgent ticket is never expired, deleted or made less urgent. | Proved |
| | Nobody has two conversations at once. | Proved |
| | An available volunteer gets a ticket if one is queued, and no claim passes over a more urgent one. | Proved in conversations.stet |
| | Equally urgent tickets go by arrival, and expiry comes on time. | Only tested |
| Recovery | Nobody gets a conversation with a rating due, on a break, or while owed a debriefing. | Proved |
| | Every conversation leaves a rating due, and takes no strain away. | Proved |
| | A rating saves its points, its break and any debriefing. | Proved in conversations.stet |
| | Only the supervisor who took a debriefing can finish it, and nobody takes their own. | Proved |
| Shifts | Nobody gets a conversation or a trainee off shift, or in a shift's last 15 minutes. | Proved |
| | Logging out leaves someone off shift, whatever the clock says next. | Proved in shifts.stet |
| | Handovers begin on time. | Only tested |
| Trainees | A trainee's ticket always names a supervisor, even one whose shift has since ended. | Proved |
| | No supervisor backs more trainees than their limit, or gains one while resting or in a debriefing. | Proved |
| | Taking a debriefing passes both people's trainees on, as far as there's room. | Proved |
| | A supervisor's trainees pass on by urgency and then arrival, but for one who stays as their call is answered. | Proved |
| Help | Only a free supervisor answers a call, and a helper is given no other work. | Proved |
| | A ticket that's requeued during a call becomes urgent. | Proved |
| | A ticket's counselor is never refused a call, and calling again changes nothing. | Proved in help.stet |
| Keeping | Only its counselor can keep a conversation, and no claim from the queue then takes it. | Proved |
| | Taking a keeping back in a shift's last 15 minutes queues the ticket at once. | Proved in keeping.stet |
| Alerts | Unless it's full, the first page has every unanswered call, every urgent ticket that has waited two minutes, and every conversation that has outlasted a shift. | Proved in alerts.stet |
| | Unless it's full, it has at least as many alerts as there are urgent tickets that nobody is free to take. | Proved in alerts.stet |
| | Those are the right tickets, later pages miss nothing, and the stream tells of each change. | Only tested |
| | Someone who is disabled isn't counted as free. | Only tested |
| Privacy | Given the same tickets and shifts, intake, volunteers and trainees can read nothing of another person's strain, rating or debriefing. For trainees, that leaves out supervisors (see NOTES.md). | Proved in privacy.stet |
| | A caller's words are neither saved nor logged. | Only tested |
| Access | Each role is kept to its routes, and a withdrawn invitation never works again. | Only tested |
| Storage | A change that was acknowledged survives a crash. | Only tested |

The proofs assume that Stet's store works, and say nothing of timing or of a request that panics. The
tests include calls at the same time, disk faults, random days beside a plain model, and 20,000 tickets
and 100 alert streams through the built server.
