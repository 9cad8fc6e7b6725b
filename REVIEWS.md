# Reviews

## 2027-01-08, of 4c8d9ae

Two small bugs, both in reading text. I found none in moves, rounding, batches or privacy.

**Tried, on the built server**
- About 2,000 drawn runs of moves, traces, answers, proposals and undos, with 45 kills and restarts,
  against a separate model of her days. They crossed the date line and changes of the clocks.
- About 600 zone names, the first and last dates, odd text, malformed batches, and billing's filters and pages.
- Strangers and each role, a repeat across a restart, and races: answers, confirmations, accepting
  against recalling, and a move against a trace.
- A month of the fullest days, which reads in 4 s.
- A data file cut short. After a clean stop the server refuses it. After a kill it drops the torn end, and logs that.

### Bugs
1. **A date names a matter, unless it's written with hyphens.** The client BIRCH has a matter with
   the code `2026`, and ACME-1 has the keyword `lease`. A lawyer in UTC submits the document
   `lease 2026_11_30.docx` for 09:00–12:00 on 2026-12-03.
   - Right: doubtful, with ACME-1 at 66%, as `lease 2026-11-30.docx` is. NOTES.md has its rule for codes
     without a letter "so that a date doesn't name a matter".
   - Seen: the only guess is `2026`, at 80%, and the 180 minutes are proposed for the other client.
     `30.11.2026`, `11/30/2026` and `30 November 2026` do the same, and "Lunch at 12:30" names a matter `12`.
   - This meets that rule's test of a whole word, but not its purpose, and README.md doesn't warn of
     it. Nothing is billed unless she sends the proposal back and confirms it.
2. **The apostrophe ‘ gets a description past its client's terms.** The client has `min_words` 3, and
   bans `client's file`. She confirms an entry as `client‘s lease`, or as `Read client‘s file now`.
   - Right: 422 for each, as `client's lease` and `Read client’s file now` get. NOTES.md says that an
     apostrophe doesn't split a description's words, and counts ‘ as one in task names.
   - Seen: 201 for each.

### For the owner to decide
I saw each of these. The documents allow them, but they could hurt a user.
- **A move west bills an evening under the next date.** After London to Los Angeles from the 3rd, work
  at 17:00–19:00 on the 2nd in Los Angeles reaches billing dated the 3rd.
- **A move east can still round one edit twice.** After Los Angeles to Tokyo from the 3rd, an edit at
  16:47–17:13 on the 3rd in Tokyo is two entries, dated the 2nd and the 3rd, billed as 36 minutes and not 30.
- **A move east gets part of an all-day entry proposed.** After Los Angeles to New York from the 7th,
  "ACME-1 trial" for all of the 7th has 180 minutes proposed on the 6th. An overnight entry's evening is proposed too.
- **One future appointment stops a move.** A calendar entry next June gets a move from December 409
  `time_zone_in_use`, and the reply doesn't say which date is in the way.
- **Sending a move again drops her return.** She moves to Los Angeles from the 10th, and back from the
  20th. Repeating the first gets 200, and leaves the 21st in Los Angeles, with no word of that.
- **A likely guess can be for the wrong client,** in the ways that README.md gives. Answering a
  one-minute meeting got the 179 minutes of drafting around it proposed for that matter. One minute outside
  a call outweighed 179 during it. A three-hour invitation with only her own address was proposed, and
  "Birch pitch, not ACME-1" was proposed for ACME-1.
- **Pauses can be most of a proposal.** Ten one-minute edits, five minutes apart, are proposed as 55 minutes.
- **One task can be rounded twice.** Two minutes on each of two documents became 12 billed, since the
  second was proposed unnamed. So did two minutes each for `İş` and `iş`.
- **Short traces vanish.** Sixty edits of 25 seconds, each starting on the minute, are all `too_short`.
- **Some text isn't found.** The keyword `smith-jones` is missed in `smith-jones-draft.docx`, the code
  `1042-001` in `1042-001-draft.docx`, and the banned phrase `审查` in `审查合同`.
- **A stolen token can delay her change of password.** After ten wrong tries, the right one gets 429.
- **An entry that's accepted, released and recalled** leaves nothing in billing's lists.

Not tried, since it needs another build: times are saved as minutes from the day's start, which is
worked out anew from the built-in zone rules. A release whose rules differ for a saved day would shift its times.

## 2027-01-08, second review, of 9a0b16e

Three small bugs. None loses an answer or an entry, or changes what's billed without her confirming it.
The code is as it was at the first review, so that review's two bugs are still open.

**Tried, on the built server, where the first review didn't look**
- Upgrades. I built four earlier releases, and gave each 25 lawyers' drawn days. The new build was killed
  seven times as it first started. I compared the result with the same days sent afresh, before and
  after recalling and withdrawing everything. Going back to an earlier release works as README.md says.
- The data folder replaced or removed while in use, reached through a link, opened twice, and out of
  room. No write that got a 2xx was lost, apart from in the removed folder. The log showed no trace's text.
- A second manager, requests held open across a change of password, and one `Idempotency-Key` used
  across callers, roles and passwords.
- A large firm: 20,000 matters, 64,000 entries paged while some were accepted, and contacts that were
  answered for on 3,000 matters. Also late traces for 100 answered days. No request that I timed took a second.
- Many keywords in one trace, codes in phone numbers and addresses, and forms of times.

### Bugs
1. **A manager who's given `no_access` keeps all his powers.** Start with `MANAGER_NAME=boss`, and
   restart with `MANAGER_NAME=newboss`, as a firm would when he leaves. As newboss, send
   `PUT /people/<boss's id>` with `{"role":"no_access"}`.
   - Right: boss can do nothing more, or else the request is refused. NOTES.md says that an account
     can do nothing without a role.
   - Seen: 200, and `GET /people` lists him as `no_access`. With his old token he then gave himself
     `billing`, read `GET /entries`, and took a lawyer's role away, each with 200. No route removes him.
   - README.md says that the two settings are "used once", and not that a new name adds a manager.
2. **Only three of a trace's keywords count, and the alphabet breaks ties.** ACME-1 has the keywords
   `warehouse`, `lease`, `tenant` and `zoning`, and BIRCH-1 has `appeal`, `brief` and `court`. She submits
   a calendar entry for 09:00–10:00, titled "Warehouse lease: tenant zoning appeal, court brief".
   - Right: both matters are guessed, with ACME-1 no lower. It has four of the seven words, and the only
     keywords that NOTES.md ignores are those that over 50 matters share.
   - Seen: the only guess is BIRCH-1, at 66%. With a call of the same title at the same time, it's 79%,
     and the hour is proposed for that client.
3. **An upgrade from the first release forgets some phone numbers.** On 7db937d, she submits a call with
   `+1 555/0100` and answers it for ACME-1. On today's build, she submits the next day's call with the
   same contact, written the same way.
   - Right: ACME-1 at 80%. NOTES.md says that such a number matches by its digits.
   - Seen: no guess. Sending the first call again is `already_known`, and doesn't help. A number with
     no-break spaces does the same. Data that d409dd3 or a later release wrote is fine.

### For the owner to decide
I saw each of these. The documents allow them, or nearly, but they could hurt a user.
- **A contact can name a matter.** With a matter `2104`, a call with `Dana (555) 010 2104`,
  `+1 555 010 2104 x12` or the extension `2104` is proposed for it. So is one whose title is
  `+1 555 010 2104`. With a matter `ADMIN`, so is a call with `admin@acme.com`.
- **An entry that ends at 23:59 isn't all-day.** "ACME-1 trial" for 00:00–23:59 got 779 minutes proposed,
  including the evening up to 23:59 and a three-hour call titled "Mum".
- **A placeholder is learned as a person.** One answer about a call with `Unknown` got the next such call
  proposed for that matter. But `Dana <dana@x.com>` learns nothing from `dana@x.com`.
- **One meeting from two calendars can be likely.** "Lease review", with and without a space at its end,
  counts its keyword twice, and is proposed at 80%.
- **A code is missed** if it has a no-break hyphen or an en dash, or touches an invisible mark of direction.
- **An entry for all of October is refused in London,** since the clocks make it 31 days and an hour. The
  rest of its submission is refused with it. All of December is accepted.
- **She can confirm a rounding that she hasn't seen.** Her draft showed 7 minutes billed as 12. Billing
  changed the increment to 60, and her confirmation then billed 60, which only its reply told her.
- **Descriptions can slip past the terms.** `t.b.d.` is three words. The banned word `analyse` isn't found
  in `l'analyse`, nor `review` when it's written backward after U+202E. Control characters are accepted.
- **An old token can read for a moment after she changes her password.** A `GET` that was begun before,
  with its body held back, returned a trace that she submitted after. That worked at 2 s, and not at 4 s.
  Writes that were held in this way got 401.
