# Lawyer's Day Reconstruction

An HTTP service that rebuilds one firm's timesheets. A lawyer submits her calendar entries, calls
and document editing times. The service cuts her days into stretches, guesses their matters, and
asks about the largest doubtful one first. She can look over the likely ones and accept them together.
It adds up each task's fragments, rounds the total by the client's terms, and hands the entries that
she confirms to the billing staff.

## Running it

    stet build
    MANAGER_NAME=boss MANAGER_PASSWORD='a long password' tmp/main

It listens on `HOST` and `PORT` (127.0.0.1:8080), and keeps its data in the folder `DATA` (data).
The two settings above make a manager's account, which gives out roles. Each name is used once, so
they don't undo a change of his password, or bring him back once he's removed.

On data from an earlier release, the first start learns all the saved answers again before it serves.
That release may not open the data afterward, so keep a copy of the folder if you may go back.

## Replacing a manager

1. Restart with a new `MANAGER_NAME` and `MANAGER_PASSWORD`. That adds a manager, and removes nobody.
   If an account already has the name, the server only logs a warning, so choose another.
2. Log in as the new manager, and find the old one's `id` in `GET /people`.
3. Send `PUT /people/:id` with `{"role":"no_access"}`. The reply has `"manager":false`.
4. Read the rest of the list, since the roles that he gave out stay.

Only a later manager can remove an earlier one, so the newest always remains. Managers that earlier
releases made can't remove each other, but a new one can remove any of them. One who was given
`no_access` on such a release is still a manager, until that's done again by these steps.

## A first timesheet

    api() { curl -s -X "$2" "127.0.0.1:8080$3" -H "Authorization: Bearer $1" ${4:+--json "$4"}; echo; }
    enter() { curl -s "127.0.0.1:8080/$1" --json "{\"name\":\"$2\",\"password\":\"a long password\"}"; }
    field() { sed "s/.*\"$1\":\"\([^\"]*\)\".*/\1/"; }

    # Ann and Cy join, and the manager gives them their roles.
    boss=$(enter login boss | field token)
    api $boss PUT /people/$(enter join ann | field id) '{"role":"lawyer"}'
    api $boss PUT /people/$(enter join cy | field id) '{"role":"billing"}'
    ann=$(enter login ann | field token)
    cy=$(enter login cy | field token)

    # Billing sets up a client and a matter.
    api $cy PUT /clients/ACME '{"name":"Acme Ltd","terms":{"increment_minutes":6,"min_words":3}}'
    api $cy PUT /matters/ACME-1 '{"client":"ACME","name":"Warehouse lease","keywords":["lease"]}'

    # Ann submits her Tuesday. She's asked about the 95 minutes first.
    api $ann PUT /time-zone '{"name":"Europe/London"}'
    api $ann POST /traces '{"traces":[
      {"kind":"document","start":"2026-12-01T13:00:00Z","end":"2026-12-01T14:35:00Z","document":"lease.docx"},
      {"kind":"call","start":"2026-12-01T14:35:00Z","end":"2026-12-01T14:45:00Z","contacts":["Dana"]},
      {"kind":"document","start":"2026-12-01T14:45:00Z","end":"2026-12-01T15:05:00Z","document":"lease.docx"}]}'
    api $ann GET '/questions?first=2026-11-30&last=2026-12-04&limit=1'

    # Her answer makes the later edit likely, so the call comes next.
    api $ann POST /days/2026-12-01/answers '{"start":"2026-12-01T13:00:00Z","end":"2026-12-01T14:35:00Z","matter":"ACME-1"}'
    api $ann GET '/questions?first=2026-11-30&last=2026-12-04&limit=1'
    api $ann POST /days/2026-12-01/answers '{"start":"2026-12-01T14:35:00Z","end":"2026-12-01T14:45:00Z","not_billable":true}'

    # The later edit is proposed. She sends the proposals' answers back as a batch.
    api $ann GET '/proposals?first=2026-11-30&last=2026-12-04'
    api $ann POST /batches '{"answers":[
      {"date":"2026-12-01","start":"2026-12-01T14:45:00Z","end":"2026-12-01T15:05:00Z","matter":"ACME-1"}]}'

    # She confirms the entry. Billing sees 115 minutes worked, 5 of rounding and 120 billed.
    api $ann POST /days/2026-12-01/entries '{"matter":"ACME-1","worked_minutes":115,"description":"Revised the warehouse lease"}'
    api $cy GET /entries

## Routes

A field marked ? is optional. Times are RFC 3339, and a date is a day in the lawyer's zone for that date.
A failure is `{"error": code, "message": …}`. A write may carry an `Idempotency-Key` header, which
makes it safe to repeat. Lists that have `items` take `limit`, and the last page's `next` as `cursor`.

| Who | Route | What it takes, or does |
|-|-|-|
| Anyone | `POST /join`, `/login` | `name`, `password`. Returns `id` and `token` |
| | `GET /healthz` | |
| Signed in | `POST /logout` | |
| | `POST /password` | `old_password`, `new_password`. Ends all the account's sessions, and returns a new `token` |
| Manager | `PUT /people/:id` | `role`: `lawyer`, `billing` or `no_access`, which also removes an earlier manager |
| | `GET /people` | The managers, and everyone whose role has been set, each with `id`, `name`, `role` and `manager` |
| Lawyers and billing | `GET /clients`, `/matters` | |
| Lawyer | `PUT /time-zone` | `name`, from the IANA database, and `from`?, the first date of a move. She sets a zone without `from` first. Returns what she sent |
| | `POST /traces` | `traces`, each with `kind` (`calendar`, `call` or `document`), `start`, `end`, `title`?, `document`?, `contacts`? |
| | `GET /days/:date/traces` | |
| | `DELETE /days/:date/traces/:id` | |
| | `GET /days/:date` | The day's `time_zone`, and its stretches, each with its `pause_minutes`, and its guesses or its answer |
| | `GET /questions` | `first` and `last` dates, `limit`?. The open stretches, in asking order |
| | `POST /days/:date/answers` | `start`, `end`, and either `matter` and `task`?, or `not_billable` |
| | `DELETE /days/:date/answers/:id` | Withdraws the answer |
| | `GET /proposals` | `first` and `last` dates. Returns `answers` for the likely stretches, `more`, their `totals`, and the stretches that are `held` |
| | `POST /batches` | `answers`: 1 to 500, each with a `date` and a single answer's fields. Saves all or none. Returns `id` and `answers`, or a failure with the `index` of the first that's refused |
| | `DELETE /batches/:id` | Withdraws all that remain of the batch, unless one is in a confirmed entry |
| | `GET /days/:date/entries` | Each task's fragments and rounding, and its client's terms |
| | `POST /days/:date/entries` | Confirms a task: `matter`, `task`?, `worked_minutes`, `description`, `activity_code`? |
| | `DELETE /days/:date/entries/:id` | Recalls an entry that billing hasn't accepted |
| Billing | `PUT /clients/:code` | `name`, and `terms`: `increment_minutes`, `min_words`?, `banned_phrases`?, `activity_codes`? |
| | `PUT /matters/:code` | `client`, `name`, `keywords`? |
| | `GET /entries` | `status`? (`waiting`, or `accepted`), `first`?, `last`?, `client`? |
| | `POST /entries/:id/accept` | Do this before invoicing it, so that it can't be recalled |
| | `POST /entries/:id/release` | Lets its lawyer recall it again |

A guess has a `confidence` in percent. A guess whose `matter` is null is that the time isn't
billable. An answer that came in a batch has its `batch`. NOTES.md has the finer rules, including those
for pauses and all-day entries, and the limits.

## Moving to another zone

    api $ann PUT /time-zone '{"name":"America/Los_Angeles","from":"2026-12-03"}'

Her days from the 3rd on are then in Los Angeles, and the earlier ones stay in London. She has to move
before she submits or answers anything on those days, or it gets 409 `time_zone_in_use`.

The 3rd begins when London's 2nd ends, so it has 32 hours, and its first eight show as the evening of
the 2nd. A move to the east shortens its first day instead, since the day before keeps its hours.

That has a cost each way:
- **Going west, an evening can be billed under the next date.** Her work at 17:00–19:00 on the 2nd in
  Los Angeles reaches billing dated the 3rd.
- **Going east, one sitting can be rounded twice.** After Los Angeles to Tokyo from the 3rd, the 2nd ends
  at 17:00 on the 3rd in Tokyo. An edit at 16:47–17:13 is then two entries, dated the 2nd and the 3rd, and
  in increments of 6 they're billed as 36 minutes and not 30.

## Where a likely guess can still be wrong

A guess of 75% or more is likely, and its stretch is proposed and asked about last. Two rules hold
guesses back, and neither makes them all right. No guess is billed until she answers and confirms.

**A stretch with a document or a contact that she has never answered for stays doubtful,** unless the
matter's code is written in its traces.
- It needs a new document or contact to notice. An invitation that lists only her own address and
  people she has answered for can be likely for the wrong matter, even if its title names a stranger.
- One answered minute is enough for a name to stop being new, even a minute during a call.
- A code lifts the limit for its matter, even if it's only mentioned in passing.

**Minutes that she answers for during a call are only a weak guess for a document in another trace.**
- Only a trace of the kind `call` counts. A meeting, or a call that wasn't submitted, teaches an open
  document in full. And a call's minutes teach an overlapping meeting's contacts in full.
- One minute that she answers for outside any call makes the document likely, and replaces all of
  its minutes during calls, even if she really did work on it then.
- A weak guess can become likely if a keyword, a code or another of her answers agrees with it.

**A code of digits alone counts only as a keyword,** since nobody can tell it from a date, a time or a
phone number. A code with a letter or a hyphen counts in full.
- A number that really is the code gets no more. `2026 draft.docx` is doubtful until she has answered
  for it, and beside another matter's code the number doesn't count at all.
- A number that isn't the code is still a guess: "Lunch at 12:30" has a matter `12` at 66%. As any
  keyword can, it becomes likely if a second trace at the same time agrees with it.
- A date or a phone number that's written just like a code with a hyphen, such as `2026-11`, names it.

**A proposal's task name is a guess too.** It's that of her nearest answer that day with the same matter
and a document or a contact in common, so she should read the totals before she sends them back.
- Two tasks on one document aren't told apart. The stretch joins the nearer, however far off that is,
  and even if it was a call that she took with the document open.
- One task on two documents isn't joined, and no name comes from another day or another proposal.
  Such a stretch is unnamed, so it's rounded apart from the named task unless she edits it.

**Each day's part of a calendar entry is judged by itself.** Only a part that covers its whole day, to
23:59 at least, is all-day, and the others suggest and teach a matter. So an entry that runs overnight can
get late evening hours proposed: "ACME-1 trial" from Monday 21:00 to Wednesday noon has Monday's three
hours proposed. An all-day entry that starts at the new zone's midnight is also all-day on the evening
before a move east, unless an earlier release saved that part. But one that was written for another
zone's midnights is judged by its parts.

**A pause is judged only by the minutes on each side of it.** Five minutes on something else that left
no trace are proposed with the sitting around them. Five minutes of work between two different
traces are proposed as not billable. The totals show `pause_minutes`.

## How sure it is

The numbers are those of the rules in NOTES.md. Rules 8, 9, 12 and 16 to 18 are only tested. All the
proofs share these limits:
- They trust sign-in, the store, and the libraries for time zones and Unicode.
- They'd allow a request to be refused or to crash. That a good one is accepted is only tested.
- Most are about one step of a request. Reading the request, loading her zones and traces, passing one
  step's result to the next, and showing the result in a reply are only tested.
- Which task names match, whatever their case, spacing and apostrophes, is only tested.

**Proved**
- **One client for each minute (1).** No minute of a lawyer's day has two answers, and no time is
  accepted under two dates, however she moves and the clocks change. A matter never moves to another client.
- **No guess is billed (2, 13).** An answer has exactly the matter and minutes that she sent, and
  withdrawing one removes just that one. Answers are never edited, and never come or go along with a
  trace or an entry. No request that saves anything works out a guess. Each confirmed task has one entry,
  with the same lawyer, date, matter and minutes, and there are no other entries.
- **Rounding (3).** An entry's time is always the exact sum of its task's fragments, rounded up once, by
  less than one increment. A confirmed task can't be confirmed again until she recalls it. An entry that
  an earlier release made for one spelling of a task keeps just that spelling's fragments. Grouping
  fragments into the drafts that she's shown is only tested.
- **The client's terms (4).** A new entry has its matter's client, that client's increment, enough words,
  no banned phrase, and an activity code just as the client requires. The check of its description
  refuses nothing else. Splitting a description or a phrase into words is only tested.
- **Privacy (5).** A lawyer's traces and answers are opened only for her own requests, to check her own
  changes, and to relearn her answers when the server starts. A new entry holds only who she is, what she
  sent to confirm it, and the client's code and rounding. What billing staff are told about entries,
  clients and matters, refusals included, shows nothing more of her day. That doesn't cover an entry's
  id, how long a reply takes, or the store's files, which aren't encrypted. That only billing staff may
  list entries is only tested.
- **The order of questions (6).** Every minute of a day is in one stretch, and is open exactly when
  she hasn't answered for it. Each open stretch that's over is a question, apart from the empty time at each
  end of the day. None of the days that she asks about is left out. The reply counts all the questions,
  and gives the doubtful ones first, then the larger, then the earlier. Where a day is cut, which answer
  a stretch shows, what's a pause, the guesses, and which stretches are doubtful are only tested.
- **Accepted entries (7).** Only its lawyer adds or recalls an entry, and she can't recall it while it's
  marked accepted. Only billing staff edit an entry, and only its status. That accepting an entry marks
  it so, and that only releasing it takes the mark off, is only tested.
- **Batches (10, 11).** A batch that passes its checks has one answer for each that she sent, with that
  date, time, matter and task, and saving it adds just those. Undoing it removes all of its answers, and
  no others. That a refused batch or undo changes nothing, and that undoing puts her guesses back, are
  only tested.
- **Moves (14, 15).** A move changes no trace, answer or entry, and no earlier day's zone, start or length.
  It can't be added or dropped while she has a trace or an answer from its date on, and her first zone
  can't change while she has any. Every whole minute belongs to one of her days. That a move takes
  effect, and that a trace is split among the right days, are only tested.
- **Who may change what.** Only a lawyer herself changes her traces, answers and zones. Only a manager
  gives out roles, and only billing staff edit clients and matters.

**Checked as it runs,** and the request fails if a check does
- Every change is checked against the rules in src/rules.stet, which are also proved for every route.
  The proof that each confirmed task has one entry starts from a new firm, so older data relies on this check.
- The proofs about days need each zone to be a whole number of minutes from UTC, and less than 24 hours
  from it, and no day to last over 50 hours. That's checked whenever a day is used.

**Only tested**
- The whole server, against a plain model of one morning: which answers, batches, undos,
  confirmations and recalls are accepted, what billing's list shows, and what's asked in what order.
  There, proposals that are sent back are accepted, and an undone batch changes nothing that she sees.
- Which stretches are proposed or held, and the totals, by examples. A proposal's task name, against a
  plain search.
- Cutting a day, with its pauses and all-day entries, and learning from answers, against
  minute-by-minute models. The guesses' numbers, by examples.
- On drawn days: the two rules that hold guesses back, which codes a trace names, that a number counts
  as a keyword, each keyword's share, and that no guess depends on the order in which traces and answers
  came and went.
- That a day's stretches and guesses don't depend on how many traces a sitting left that day, on the
  case or order of its documents and contacts, or on how a phone number is punctuated.
- That a task's name, as it's shown, is accepted and leads back to that task.
- Placing traces in days, around each change of the clocks in every zone from 2001 to 2029.
- Moves, against a plain list of each day's zone, and placing traces around drawn moves, including
  those between the farthest zones. That whole days in her new zone suggest and teach nothing.
- That no invisible character counts as a word or hides one, and that a description is judged the same
  with any of the apostrophes ', ‘ and ’.
- That no reply to the manager or another lawyer depends on her traces or her answers, and that no
  reply to anyone else, ids included, shows a confirmed entry's traces, task name, fragments or time
  of day.
- Who may do what as managers come and go, against a plain model, and races with a removal.
- Changing a password, including races with a login or another change, restarts, and wrong guesses.
- Opening four earlier releases' data, on the built server: their answers, tasks, entries, guesses,
  terms and managers.
- Races, crashes and disk faults, in simulation, and the fullest and longest days and large batches,
  on the built server. slow/batches.stet sends the largest proposals, and is run by hand.
