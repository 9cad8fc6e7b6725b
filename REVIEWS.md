# Reviews

## 2027-01-08, of 4c8d9ae

Two small bugs, both in reading text. I found none in moves, rounding, batches or privacy.

**Tried, on the built server**
- About 2,000 drawn runs of moves, traces, answers, proposals and undos, with 45 kills and restarts,
  against a separate model of her days. They crossed the date line and changes of the clocks.
- About 600 zone names, the first and last dates, odd text, malformed batches, and billing's filters and pages.
- Strangers and each role, a repeat across a restart, and races: answers, confirmations, accepting
  against recalling, and a move against a trace.
- A month of the fullest days, which reads in 4 s.
- A data file cut short. After a clean stop the server refuses it. After a kill it drops the torn end, and logs that.

### Bugs
1. **A date names a matter, unless it's written with hyphens.** The client BIRCH has a matter with
   the code `2026`, and ACME-1 has the keyword `lease`. A lawyer in UTC submits the document
   `lease 2026_11_30.docx` for 09:00–12:00 on 2026-12-03.
   - Right: doubtful, with ACME-1 at 66%, as `lease 2026-11-30.docx` is. NOTES.md has its rule for codes
     without a letter "so that a date doesn't name a matter".
   - Seen: the only guess is `2026`, at 80%, and the 180 minutes are proposed for the other client.
     `30.11.2026`, `11/30/2026` and `30 November 2026` do the same, and "Lunch at 12:30" names a matter `12`.
   - This meets that rule's test of a whole word, but not its purpose, and README.md doesn't warn of
     it. Nothing is billed unless she sends the proposal back and confirms it.
2. **The apostrophe ‘ gets a description past its client's terms.** The client has `min_words` 3, and
   bans `client's file`. She confirms an entry as `client‘s lease`, or as `Read client‘s file now`.
   - Right: 422 for each, as `client's lease` and `Read client’s file now` get. NOTES.md says that an
     apostrophe doesn't split a description's words, and counts ‘ as one in task names.
   - Seen: 201 for each.

### For the owner to decide
I saw each of these. The documents allow them, but they could hurt a user.
- **A move west bills an evening under the next date.** After London to Los Angeles from the 3rd, work
  at 17:00–19:00 on the 2nd in Los Angeles reaches billing dated the 3rd.
- **A move east can still round one edit twice.** After Los Angeles to Tokyo from the 3rd, an edit at
  16:47–17:13 on the 3rd in Tokyo is two entries, dated the 2nd and the 3rd, billed as 36 minutes and not 30.
- **A move east gets part of an all-day entry proposed.** After Los Angeles to New York from the 7th,
  "ACME-1 trial" for all of the 7th has 180 minutes proposed on the 6th. An overnight entry's evening is proposed too.
- **One future appointment stops a move.** A calendar entry next June gets a move from December 409
  `time_zone_in_use`, and the reply doesn't say which date is in the way.
- **Sending a move again drops her return.** She moves to Los Angeles from the 10th, and back from the
  20th. Repeating the first gets 200, and leaves the 21st in Los Angeles, with no word of that.
- **A likely guess can be for the wrong client,** in the ways that README.md gives. Answering a
  one-minute meeting got the 179 minutes of drafting around it proposed for that matter. One minute outside
  a call outweighed 179 during it. A three-hour invitation with only her own address was proposed, and
  "Birch pitch, not ACME-1" was proposed for ACME-1.
- **Pauses can be most of a proposal.** Ten one-minute edits, five minutes apart, are proposed as 55 minutes.
- **One task can be rounded twice.** Two minutes on each of two documents became 12 billed, since the
  second was proposed unnamed. So did two minutes each for `İş` and `iş`.
- **Short traces vanish.** Sixty edits of 25 seconds, each starting on the minute, are all `too_short`.
- **Some text isn't found.** The keyword `smith-jones` is missed in `smith-jones-draft.docx`, the code
  `1042-001` in `1042-001-draft.docx`, and the banned phrase `审查` in `审查合同`.
- **A stolen token can delay her change of password.** After ten wrong tries, the right one gets 429.
- **An entry that's accepted, released and recalled** leaves nothing in billing's lists.

Not tried, since it needs another build: times are saved as minutes from the day's start, which is
worked out anew from the built-in zone rules. A release whose rules differ for a saved day would shift its times.
