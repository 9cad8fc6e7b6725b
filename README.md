# Lawyer's Day Reconstruction

By Friday, a lawyer has forgotten which client had Tuesday afternoon. This HTTP service helps her
rebuild her timesheet from the *traces* that her work left: calendar entries, calls and document edits.

It cuts her days into *stretches*, guesses which matter each was for, and asks about the largest
doubtful one first. Each answer improves the other guesses, and she can accept the likely ones together.
It then adds up each task's time, and rounds the total once by the client's terms. The billing staff
see only the *entries* that she confirms. NOTES.md has the finer rules and the limits on size.

## A first timesheet

Build the server and start it. The two settings make the account of a manager, who gives out roles.
It listens on `HOST` and `PORT` (127.0.0.1:8080), and keeps its data in the folder `DATA` (data).

    stet build
    MANAGER_NAME=boss MANAGER_PASSWORD='a long password' tmp/main

Then run this in another terminal, with bash and curl 7.82 or later. It expects a new data folder.

    api() { curl -s -X "$2" "127.0.0.1:8080$3" -H "Authorization: Bearer $1" ${4:+--json "$4"}; echo; }
    enter() { curl -s "127.0.0.1:8080/$1" --json "{\"name\":\"$2\",\"password\":\"a long password\"}"; }
    field() { sed "s/.*\"$1\":\"\([^\"]*\)\".*/\1/"; }

    # Ann and Cy join, and the manager gives them their roles.
    boss=$(enter login boss | field token)
    api $boss PUT /people/$(enter join ann | field id) '{"role":"lawyer"}'
    api $boss PUT /people/$(enter join cy | field id) '{"role":"billing"}'
    ann=$(enter login ann | field token)
    cy=$(enter login cy | field token)

    # Cy sets up a client and a matter.
    api $cy PUT /clients/ACME '{"name":"Acme Ltd","terms":{"increment_minutes":6,"min_words":3}}'
    api $cy PUT /matters/ACME-1 '{"client":"ACME","name":"Warehouse lease","keywords":["lease"]}'

    # Ann submits her Tuesday. She's asked about the 95 minutes first.
    api $ann PUT /time-zone '{"name":"Europe/London"}'
    api $ann POST /traces '{"traces":[
      {"kind":"document","start":"2026-12-01T13:00:00Z","end":"2026-12-01T14:35:00Z","document":"lease.docx"},
      {"kind":"call","start":"2026-12-01T14:35:00Z","end":"2026-12-01T14:45:00Z","contacts":["Dana"]},
      {"kind":"document","start":"2026-12-01T14:45:00Z","end":"2026-12-01T15:05:00Z","document":"lease.docx"}]}'
    api $ann GET '/questions?first=2026-11-30&last=2026-12-04&limit=1'

    # Her answer makes the later edit likely, so the call comes next.
    api $ann POST /days/2026-12-01/answers '{"start":"2026-12-01T13:00:00Z","end":"2026-12-01T14:35:00Z","matter":"ACME-1"}'
    api $ann GET '/questions?first=2026-11-30&last=2026-12-04&limit=1'
    api $ann POST /days/2026-12-01/answers '{"start":"2026-12-01T14:35:00Z","end":"2026-12-01T14:45:00Z","not_billable":true}'

    # The later edit is proposed. She accepts it by sending it back in a batch.
    api $ann GET '/proposals?first=2026-11-30&last=2026-12-04'
    api $ann POST /batches '{"answers":[
      {"date":"2026-12-01","start":"2026-12-01T14:45:00Z","end":"2026-12-01T15:05:00Z","matter":"ACME-1"}]}'

    # She confirms the entry, and Cy sees it.
    api $ann POST /days/2026-12-01/entries '{"matter":"ACME-1","worked_minutes":115,"description":"Revised the warehouse lease"}'
    api $cy GET /entries

The last reply has her entry, with this time and none of her traces:

    "time":{"worked_minutes":115,"rounding_minutes":5,"billed_minutes":120,"increment_minutes":6}

## What is proved, and what is only tested

`stet prove --thorough` checks the proofs, and `stet test --thorough --scripts` runs the tests. The
numbers are those of the rules in NOTES.md.

**These are proved.**
- No minute has two answers, and no time is accepted under two dates, however she moves and the clocks
  change. A matter never moves to another client (1).
- An answer has exactly the matter and minutes that she sent, and withdrawing it removes no other.
  Answers are never edited, and never come or go with a trace or an entry. No request that saves works
  out a guess. Each confirmed task has one entry, with its matter and minutes, and there are no others (2, 13).
- An entry's time is the exact sum of its task's fragments, rounded up once by less than one increment (3).
  One that an earlier release made for one spelling of a task has just that spelling's fragments.
- A new entry has its client's increment, enough words, no banned phrase, and an activity code just as
  the client requires (4).
- Her traces and answers are opened only for her own requests, to check her own changes, and to relearn
  her answers at startup. A new entry holds only who she is, what she sent to confirm it, and its client
  and rounding. What billing is told about entries, clients and matters shows no more of her day. That
  doesn't cover an entry's id, how long a reply takes, or the data files, which aren't encrypted (5).
- Each unanswered stretch that's over is a question, apart from the empty time at each end of the day.
  The doubtful come first, then the larger, and then the earlier (6).
- Only its lawyer adds or recalls an entry, and not while it's marked accepted. Only billing staff edit
  one, and only its status (7).
- A batch that passes its checks adds just the answers that she sent, and undoing it removes just those (10, 11).
- A move changes no trace, answer, entry or earlier day, and every whole minute is in one of her days (14, 15).
- Only she changes her traces, answers and zones. Only a manager gives out roles, and only billing staff
  edit clients and matters.

The proofs trust sign-in, the store, and the libraries for time zones and Unicode. Most are about one
step of a request, and all would allow it to be refused or to crash. The proof about confirmed tasks
starts from a new firm, so older data relies on src/rules.stet, which is checked at every change. Those
about days need each zone to be whole minutes and less than a day from UTC, and no day to be over 50
hours, which is checked whenever a day is used.

**These are only tested,** by examples, drawn inputs, plain models and simulated failures.
- Rules 8, 9, 12 and 16 to 18 are only tested, and NOTES.md gives an exception to rule 9. It's also only
  tested that a good request is read, accepted and shown correctly, and that each step is given the right
  zones, traces and results.
- The tests cover which days a trace falls in, where a day is cut, which answer a stretch shows, every
  guess, which stretches are doubtful, and what's proposed.
- They cover which task names match, how fragments are grouped into drafts, and how a description is
  split into words.
- They check that only billing staff list entries, that accepting and releasing set the status, that a
  move takes effect, that a refused batch or undo changes nothing, and that an undo restores her guesses.
- They try races, crashes and disk faults. The scripts in test/ run the built server on the fullest days
  and on earlier releases' data, and slow/batches.stet sends the largest batch when it's run by hand.

## Where a likely guess can be wrong

A guess of 75% or more is likely, so its stretch is proposed and asked about last. She should still
read the proposals' totals before she sends them back.
- While a stretch has a document or a contact that she has never answered for, its guesses stop at 74%,
  except for a matter whose code it mentions, even in passing. One answered minute makes a name known,
  and an invitation that lists only known people can be likely for the wrong matter.
- Minutes that she answers for during a call give only a weak guess for a document in another trace,
  though other evidence can make that likely. One answered minute outside any call replaces them all.
  A meeting isn't a call, and teaches an open document in full.
- A code of digits alone counts only as a keyword, since it may be a date or a time. So "Lunch at 12:30"
  has a matter `12` at 66%, and a second trace that agrees makes it likely. A date that's written like a
  code with a hyphen, such as `2026-11`, does name it. Keywords don't count in a trace that has a code.
- A proposal takes the task name of her nearest answer that day with the same matter and a document or
  a contact in common, or else is unnamed. So two tasks on one document aren't told apart, and one task
  on two documents can be rounded twice.
- Each day's part of a calendar entry is judged by itself, so one that runs overnight can get its late
  evening hours proposed. So can an all-day entry that was written for another zone's midnights.
- Up to five minutes that left no trace are a pause. They're proposed with the sitting around them, or as
  not billable between two different traces, whatever she really did. They can be most of a proposal, and
  the totals show them as `pause_minutes`.

## Routes

A field marked ? is optional. Times are RFC 3339, and a date is a day in the lawyer's zone. A failure is
`{"error": code, "message": …}`. A write may carry an `Idempotency-Key` header, which makes it safe to
repeat. Lists that have `items` take `limit`, and the last page's `next` as `cursor`. A guess has a
`confidence` in percent, and one whose `matter` is null says that the time isn't billable.

| Who | Route | What it takes, or does |
|-|-|-|
| Anyone | `POST /join`, `/login` | `name`, `password`. Returns `id` and `token` |
| | `GET /healthz` | |
| Signed in | `POST /logout` | |
| | `POST /password` | `old_password`, `new_password`. Ends all the account's sessions, and returns a new `token` |
| Manager | `PUT /people/:id` | `role`: `lawyer`, `billing` or `no_access`, which also removes an earlier manager |
| | `GET /people` | The managers, and everyone whose role has been set, each with `id`, `name`, `role` and `manager` |
| Lawyers and billing | `GET /clients`, `/matters` | |
| Lawyer | `PUT /time-zone` | `name`, from the IANA database, and `from`?, the first date of a move. She sets a zone without `from` first. Returns what she sent |
| | `POST /traces` | `traces`, each with `kind` (`calendar`, `call` or `document`), `start`, `end`, `title`?, `document`?, `contacts`? |
| | `GET /days/:date/traces` | |
| | `DELETE /days/:date/traces/:id` | |
| | `GET /days/:date` | The day's `time_zone`, and its stretches, each with its `pause_minutes`, and its guesses or its answer |
| | `GET /questions` | `first` and `last` dates, `limit`?. The open stretches, in asking order |
| | `POST /days/:date/answers` | `start`, `end`, and either `matter` and `task`?, or `not_billable` |
| | `DELETE /days/:date/answers/:id` | Withdraws the answer |
| | `GET /proposals` | `first` and `last` dates. Returns `answers` for the likely stretches, `more`, their `totals`, and the stretches that are `held` |
| | `POST /batches` | `answers`: 1 to 500, each with a `date` and a single answer's fields. Saves all or none. Returns `id` and `answers`, or a failure with the `index` of the first that's refused |
| | `DELETE /batches/:id` | Withdraws all that remain of the batch, unless one is in a confirmed entry |
| | `GET /days/:date/entries` | Each task's fragments and rounding, and its client's terms |
| | `POST /days/:date/entries` | Confirms a task: `matter`, `task`?, `worked_minutes`, `description`, `activity_code`? |
| | `DELETE /days/:date/entries/:id` | Recalls an entry that billing hasn't accepted |
| Billing | `PUT /clients/:code` | `name`, and `terms`: `increment_minutes`, `min_words`?, `banned_phrases`?, `activity_codes`? |
| | `PUT /matters/:code` | `client`, `name`, `keywords`? |
| | `GET /entries` | `status`? (`waiting`, or `accepted`), `first`?, `last`?, `client`? |
| | `POST /entries/:id/accept` | Do this before invoicing it, so that it can't be recalled |
| | `POST /entries/:id/release` | Lets its lawyer recall it again |

## Moving to another zone

    api $ann PUT /time-zone '{"name":"America/Los_Angeles","from":"2026-12-03"}'

Her days from the 3rd on are then in Los Angeles. She has to move before she submits or answers anything
on those days, or she gets 409 `time_zone_in_use`. The 3rd begins when London's 2nd ends, which has a
cost. Going west, an evening can be billed under the next date. Going east, the day ends in the middle
of her new one, so a sitting across that moment becomes two entries and is rounded twice.

## Replacing a manager

A firm has no manager until it's started with `MANAGER_NAME`. Each name is used once, so a restart
doesn't undo a change of his password, or bring him back once he's removed.

1. Restart with a new `MANAGER_NAME` and `MANAGER_PASSWORD`, which adds a manager. If an account
   already has that name, the server only logs a warning, so choose another.
2. Log in as the new manager, and find the old one's `id` in `GET /people`.
3. Send `PUT /people/:id` with `{"role":"no_access"}`. That removes him at once and for good.
4. Read the rest of the list, since the roles that he gave out stay.

Only a later manager can remove an earlier one, and the other way round gets 403 `outranked`. Managers
from releases that couldn't remove one rank equally, and stay managers until a new one removes them.

## Upgrading

Keep a copy of the data folder, since an earlier release may not open it afterward. The first start may
learn all the saved answers again before it serves.
