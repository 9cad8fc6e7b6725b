# Lawyer's Day Reconstruction

An HTTP service that rebuilds one firm's timesheets. A lawyer submits her calendar entries, calls
and document editing times. The service cuts her days into stretches, guesses their matters, and
asks about the largest doubtful one first. It adds up each task's fragments, rounds the total by the
client's terms, and hands the entries that she confirms to the billing staff.

## Running it

    stet build
    MANAGER_NAME=boss MANAGER_PASSWORD='a long password' tmp/main

It listens on `HOST` and `PORT` (127.0.0.1:8080), and keeps its data in the folder `DATA` (data).
The two settings above make the manager's account, which gives out roles.

## A first timesheet

    api() { curl -s -X "$2" "127.0.0.1:8080$3" -H "Authorization: Bearer $1" ${4:+--json "$4"}; echo; }
    enter() { curl -s "127.0.0.1:8080/$1" --json "{\"name\":\"$2\",\"password\":\"a long password\"}"; }
    field() { sed "s/.*\"$1\":\"\([^\"]*\)\".*/\1/"; }

    # Ann and Cy join, and the manager gives them their roles.
    boss=$(enter login boss | field token)
    api $boss PUT /people/$(enter join ann | field id) '{"role":"lawyer"}'
    api $boss PUT /people/$(enter join cy | field id) '{"role":"billing"}'
    ann=$(enter login ann | field token)
    cy=$(enter login cy | field token)

    # Billing sets up a client and a matter.
    api $cy PUT /clients/ACME '{"name":"Acme Ltd","terms":{"increment_minutes":6,"min_words":3}}'
    api $cy PUT /matters/ACME-1 '{"client":"ACME","name":"Warehouse lease","keywords":["lease"]}'

    # Ann submits her Tuesday. She's asked about the 95 minutes first.
    api $ann PUT /time-zone '{"name":"Europe/London"}'
    api $ann POST /traces '{"traces":[
      {"kind":"document","start":"2026-12-01T13:00:00Z","end":"2026-12-01T14:35:00Z","document":"lease.docx"},
      {"kind":"call","start":"2026-12-01T14:35:00Z","end":"2026-12-01T14:45:00Z","contacts":["Dana"]},
      {"kind":"document","start":"2026-12-01T14:45:00Z","end":"2026-12-01T15:05:00Z","document":"lease.docx"}]}'
    api $ann GET '/questions?first=2026-11-30&last=2026-12-04&limit=1'

    # Her answer makes the later edit likely, so the call comes next.
    api $ann POST /days/2026-12-01/answers '{"start":"2026-12-01T13:00:00Z","end":"2026-12-01T14:35:00Z","matter":"ACME-1"}'
    api $ann GET '/questions?first=2026-11-30&last=2026-12-04&limit=1'
    api $ann POST /days/2026-12-01/answers '{"start":"2026-12-01T14:35:00Z","end":"2026-12-01T14:45:00Z","not_billable":true}'
    api $ann POST /days/2026-12-01/answers '{"start":"2026-12-01T14:45:00Z","end":"2026-12-01T15:05:00Z","matter":"ACME-1"}'

    # She confirms the entry. Billing sees 115 minutes worked, 5 of rounding and 120 billed.
    api $ann POST /days/2026-12-01/entries '{"matter":"ACME-1","worked_minutes":115,"description":"Revised the warehouse lease"}'
    api $cy GET /entries

## Routes

A field marked ? is optional. Times are RFC 3339, and a date is a day in the lawyer's own zone.
A failure is `{"error": code, "message": …}`. A write may carry an `Idempotency-Key` header, which
makes it safe to repeat. Lists that have `items` take `limit`, and the last page's `next` as `cursor`.

| Who | Route | What it takes, or does |
|-|-|-|
| Anyone | `POST /join`, `/login` | `name`, `password`. Returns `id` and `token` |
| | `GET /healthz` | |
| Signed in | `POST /logout` | |
| Manager | `PUT /people/:id` | `role`: `lawyer`, `billing` or `no_access` |
| | `GET /people` | |
| Lawyers and billing | `GET /clients`, `/matters` | |
| Lawyer | `PUT /time-zone` | `name`, from the IANA database. She sets this first |
| | `POST /traces` | `traces`, each with `kind` (`calendar`, `call` or `document`), `start`, `end`, `title`?, `document`?, `contacts`? |
| | `GET /days/:date/traces` | |
| | `DELETE /days/:date/traces/:id` | |
| | `GET /days/:date` | The day's stretches, each with its guesses or its answer |
| | `GET /questions` | `first` and `last` dates, `limit`?. The open stretches, in asking order |
| | `POST /days/:date/answers` | `start`, `end`, and either `matter` and `task`?, or `not_billable` |
| | `DELETE /days/:date/answers/:id` | Withdraws the answer |
| | `GET /days/:date/entries` | Each task's fragments and rounding, and its client's terms |
| | `POST /days/:date/entries` | Confirms a task: `matter`, `task`?, `worked_minutes`, `description`, `activity_code`? |
| | `DELETE /days/:date/entries/:id` | Recalls an entry that billing hasn't accepted |
| Billing | `PUT /clients/:code` | `name`, and `terms`: `increment_minutes`, `min_words`?, `banned_phrases`?, `activity_codes`? |
| | `PUT /matters/:code` | `client`, `name`, `keywords`? |
| | `GET /entries` | `status`? (`waiting`, or `accepted`), `first`?, `last`?, `client`? |
| | `POST /entries/:id/accept` | Do this before invoicing it, so that it can't be recalled |
| | `POST /entries/:id/release` | Lets its lawyer recall it again |

A guess has a `confidence` in percent. A guess whose `matter` is null is that the time isn't
billable. NOTES.md has the finer rules, and the limits.

## How sure it is

**Proved**
- No minute of a lawyer's day has two answers, and a matter never moves to another client. Her zone
  can't change while she has saved days. That two dates never share a minute is only tested.
- A task's time is the exact sum of the fragments that she answered for, rounded up once, by less
  than one increment. Matching task names, whatever their case and spacing, is only tested.
- On her sheet a task is confirmed at most once, and its confirmed minutes always equal that sum.
- Only its lawyer adds or recalls an entry, and she can't recall an accepted one. Only billing staff
  edit an entry, and only its status.
- Questions are sorted with the doubtful ones first, and then by size. Finding the stretches, and
  judging which are doubtful, is only tested.
- Traces and answers are opened only for their own signed-in lawyer, or by the checks below. The
  compiler keeps billing's routes from opening them. That trusts sign-in, and doesn't cover the
  store's files, which aren't encrypted.

**Checked at every change,** which is refused if it fails
- Billing has exactly the entries that were confirmed, with the same date, matter and minutes.
- A new entry has its matter's client and that client's increment, and passes their description
  check. That check itself is only tested.
- A lawyer changes only her own traces and answers. Only the manager gives out roles, and only
  billing staff edit clients and matters.

**Only tested**
- Cutting a day, and learning from answers, against minute-by-minute models. The guesses, by examples.
- That a guess never becomes an answer by itself.
- That no reply to billing staff, the manager or another lawyer depends on her traces or on her
  unconfirmed answers.
- Races, crashes and disk faults, in simulation, and the fullest day, on the built server.
