# Notes

## Rules that must always hold
1. None of my minutes is assigned to two clients.
2. No guess is billed. Only time that I answered for, in an entry that I confirmed, reaches billing.
3. The fragments of one task are added up and rounded once, and the rounding is shown separately.
4. An entry meets its client's increment and description requirements when I confirm it.
5. Nobody but me sees my traces, proposals or batches. Billing staff see only finished entries.
6. I'm asked about the largest doubtful stretch first.
7. An entry that billing has accepted doesn't change or vanish under them.
8. My guesses depend on the traces and answers that I have now, and not on the order in which I
   added or removed them.
9. Once I've changed my password, neither the old one nor an earlier token opens my traces. The one
   exception is a read that began before the change. If its body is held back, it can still be answered
   a few seconds later, with what I've submitted since. A write that's held so gets 401.
10. A batch settles exactly the time, matters and tasks that I sent, or changes nothing.
11. Undoing a batch leaves my days and guesses as if I'd never sent it.
12. Any proposals that I send back unedited are accepted, if nothing has changed meanwhile.
13. Answers never come, go or change along with a trace or an entry, and saving never works out a guess.
14. A move leaves my earlier days as they were, with their traces, answers and entries.
15. After a move, I can still submit and answer for every minute that I work.
16. A removed manager can do nothing without a new role, and a firm that has had a manager always has one.
17. An all-day entry suggests and teaches no matter. Each day's part of a calendar entry is judged by
    itself, and is all-day if it covers its day to 23:59 or later, however long the day is, apart from
    any hours that a move west puts before midnight. If an entry starts at a date's midnight in that
    date's zone and lasts to its 23:59, any part that a move east puts on an earlier day is all-day too,
    even once the move is dropped. On a day that has any other kind of trace, even a shorter calendar
    entry, it belongs to no stretch and hides no pause, but is listed and counts toward the day's limits.
18. Which apostrophe I type never decides whether two tasks are one, or whether a description is
    accepted. Only ', ‘ and ’ are apostrophes, so `clientʼs file` passes a ban on `client's file`. Each
    counts as one of a description's 4,000 bytes, and a task is shown with the straight one.

## Other rules

### Accounts
- One server is one firm. Anyone who can reach it may join, and without a role can only log in, log
  out and change their password. No change of role but a removal makes or unmakes a manager.
- Accounts can't be deleted. Nobody can set another's password, so a forgotten one can't be reset.
- Wrong old passwords are limited as wrong logins are, but counted apart from them. After ten, the
  account gets one try every 30 seconds, whoever sends it, and the rest get 429. So a thief with her
  token can delay her change, and one with her password can shut her out. The manager can close her
  traces by taking her role away.

### Days and moves
- A move replaces any move from the same or a later date, and a zone without `from` replaces them all.
  Either is refused if she has a trace or an answer on any day that it covers, unless it would change
  no day's zone. Zones are compared by name, so GB isn't Europe/London. So one future appointment stops a
  move, and the reply doesn't name its date. And sending a move again drops her return, without a word.
- Each day begins when the one before it ends, and ends at midnight in its own zone. So a move's first
  day can have up to 50 hours, or none if that midnight has already passed.
- Times are saved as minutes from the day's start. A build whose zone rules differ for a saved day would
  shift that day's times.

### Traces and stretches
- A trace's ends round to the nearest minute. One that's left with no minute is counted in the reply
  as `too_short`, and isn't kept, however many there are. One that crosses midnight is split, and each
  part is deleted by itself.
- Sending a trace again adds nothing. One that has changed is a new trace, so she deletes the old one.
- Traces are kept until she deletes them. Nobody can delete those of a lawyer who has left, unless
  she's given her role back to do it.
- A day is cut wherever its evidence changes. Traces with the same kind, title, document and contacts,
  in any order, are the same evidence, and count once toward a guess. Titles have to match exactly, so
  one meeting from two calendars can count twice. A gap between traces is a stretch too. The time before
  the first and after the last isn't asked about, but she may answer for it.
- A pause is a gap of 1 to 5 minutes between a day's traces, whatever she has answered. If the minutes
  just before and after it have the same evidence, it has that too, and shows the traces of the minute
  before. Any other pause is guessed not billable, at 80%. A pause's minutes teach nothing.

### Matching text
- Documents, contacts and task names match whatever their case, but Turkish İ and ı don't match i and I.
  Characters that only look alike, such as another script's letters, don't match in tasks, banned
  phrases or accounts. So two such spellings of a task are each rounded.
- Invisible characters, such as a zero-width space, are ignored in matching task names and in checking
  a description. The description is saved as she wrote it.
- A contact that has only digits and a phone number's punctuation matches by its digits, and is one
  word. It's saved in ASCII, with a hyphen for a dash or a slash. Any other contact matches as a whole,
  so `Dana <dana@x.com>` isn't `dana@x.com`, and a placeholder such as `Unknown` is learned as a person.

### Guesses and questions
- Her answers teach only her own guesses, in any zone. An answered minute teaches each document or
  contact once, however many traces cover it.
- By themselves, a stretch's weak guesses from minutes during calls come to 50% at most, though such a
  document does count as answered for. Contacts learn in full, in any trace, and so does a document
  that's in the trace of every call at the time.
- A matter's code is found as a word of a trace's title, document or contacts, so `admin@acme.com` names
  a matter ADMIN. One that has a letter is also found where a hyphen joins it to other text, as in
  BIRCH-1-draft.docx, unless it's inside a longer code there. One without a letter has to be the whole
  word, so 2026-11-30 doesn't have the code 2026. A code is missed if it's written with a no-break hyphen
  or an en dash, or touches an invisible mark of direction.
- A matter's keywords are found as words or their hyphenated parts, so `smith-jones` is missed in
  `smith-jones-draft`. One of digits and hyphens also matches without its hyphens, and a code of digits
  alone is a keyword too. A keyword that over 50 matters share is ignored. The rest count equally, and
  together for as much as one, but none counts in a trace that has over 20 of them. If they point to over
  20 matters, only the 20 with the most count, and ties go by code.
- A stretch has up to three guesses. One that isn't over yet isn't asked about, and of two that tie in
  the asking order, the earlier comes first.

### Answers, proposals and batches
- An answer covers whole minutes that have passed, in one stretch. It may be just a part of it.
- Each likely stretch that's over is proposed with its best guess, or else held: as `too_long` if it's
  over four hours, pauses included, or as `already_confirmed` if its task is. A held one is still a question.
- For a proposal's task name, nearness is the time between the stretch and the answer, and the earlier
  wins a tie. An answer has the documents and contacts of its stretch, even if that's only a pause.
- A total's evidence is in order of time, with a trace's document before its contacts, each as it's
  first spelled. Time that isn't billable is totaled under the task "".
- A batch's answers are checked in order, each as if it were sent singly after those before it. One
  that can't be read, even for its date, gets 400 in its turn, with its `index`.
- Undoing a batch that's unknown, someone else's or has no answers left gets 404.

### Tasks and entries
- Fragments are one task if they have the same day, matter and task name, so a task ends at midnight.
  A matter's unnamed fragments for the day are one task. A name is shown in lower case.
- Time is rounded up to the client's increment. Rounding is nobody's minute, so a day's billed total
  can be more than the time that passed.
- A confirmed task can't gain or lose a fragment. She recalls the entry, and confirms the new total.
- A recalled entry leaves no record, even if it had been accepted, invoiced and released.
- New terms apply to entries that are confirmed afterward, even if her draft showed the old rounding.
- She writes each description herself. Its words are split at spaces and punctuation, apart from
  apostrophes, and each needs a letter or a number. A banned phrase needs a word, and matches whole
  words, whatever their case. So `t.b.d.` is three words, and Chinese without spaces is one. A ban isn't
  found inside a word, as `analyse` is in `l'analyse`, or written backward after U+202E. Control
  characters are accepted.
- A client with activity codes needs one on each entry, and a client without any accepts none.
- Codes are capital letters, digits and hyphens. Clients and matters can't be removed.

### Data from earlier releases
- A phone number that the first release saved with a slash or no-break spaces doesn't match a new trace
  with that number, so her answers for it give no guess. Sending the old trace again doesn't help.
- The part of an all-day entry that a move east put on an earlier day is ordinary if it was saved
  before such parts were marked, until she deletes it and sends the entry again.
- An answer or an entry that was saved with a curly apostrophe is shown with it. If one spelling of a
  task was billed and the other left as a draft, the draft is refused as `already_confirmed`. Once she
  recalls the entry, the two are confirmed as one.

### Sizes
- Dates are in the years 2000 to 2999. A task's name has up to 200 characters, as it's shown.
- A submission is saved whole or not at all. It has up to 1,000 traces, 100 days and 1 MiB.
- A trace lasts up to 31 days of 24 hours, so one for all of October in London is refused. It has up to
  50 contacts. A day has up to 1,000 traces, and 50 at once. There's no limit on a lawyer's total.
- Questions and proposals cover up to 31 days at a time. A question shows up to 10 of its traces, and
  proposals have the earliest 500 answers and the earliest 500 held stretches.
- A batch may cover any days, and has up to 2 MiB, which is room for any proposals. Other people's
  writes wait while it's saved or undone. That takes seconds only if its traces have tens of thousands
  of different documents and contacts.
