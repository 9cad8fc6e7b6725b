# Notes

## Open questions about the spec
- **Should other marks count as apostrophes?** The ticket names ', ‘ and ’, so rule 18 covers those three.
  A look-alike, such as ʼ, ´ or `, isn't one, and `clientʼs file` still passes a ban on `client's file`.

## Rules that must always hold
1. None of my minutes is assigned to two clients.
2. No guess is billed. Only time that I answered for, in an entry that I confirmed, reaches billing.
3. The fragments of one task are added up and rounded once, whichever apostrophe I type, and the
   rounding is shown separately.
4. An entry meets its client's increment and description requirements when I confirm it.
5. Nobody but me sees my traces, proposals or batches. Billing staff see only finished entries.
6. I'm asked about the largest doubtful stretch first.
7. An entry that billing has accepted doesn't change or vanish under them.
8. My guesses depend on the traces and answers that I have now, and not on the order in which I
   added or removed them.
9. Once I've changed my password, neither the old one nor an earlier token opens my traces.
10. A batch settles exactly the time, matters and tasks that I sent, or changes nothing.
11. Undoing a batch leaves my days and guesses as if I'd never sent it.
12. Any proposals that I send back unedited are accepted, if nothing has changed meanwhile.
13. Answers never come or go along with a trace or an entry, and saving never works out a guess.
14. A move leaves my earlier days as they were, with their traces, answers and entries.
15. After a move, I can still submit and answer for every minute that I work.
16. A removed manager can do nothing without a new role, and the firm always has a manager.
17. An all-day entry suggests and teaches no matter.
18. Which apostrophe I type never decides whether a description is accepted.

## Other rules
- One server is one firm. Anyone who can reach it may join, and can do nothing without a role.
- A manager who's given `no_access` by a later one stops being a manager, at once and for good. The
  other way round it gets 403 `outranked`. No other change of role makes or removes a manager.
- A firm has no manager until it's started with `MANAGER_NAME`. A removed manager can still log in and
  change his password, as anyone without a role can.
- Accounts can't be deleted. Anyone who's signed in can change their own password, by giving the old
  one. Nobody can set another's, so a forgotten one can't be reset.
- Wrong old passwords are limited as wrong logins are, but counted apart from them. After ten, the
  account gets one try every 30 seconds, whoever sends it, and the rest get 429.
- A thief who has her password can change it first, and shut her out. With only a token he can use up
  the account's tries, and so delay her change. The manager can close her traces by taking her role away.
- A move puts her days from its `from` on in its zone, and replaces any move from the same or a later
  date. Without `from`, the zone is for all her days. Either is refused if she has a trace or an answer
  on any of those days, unless it would change no day's zone. A move needs a zone to move from.
- `from` is in the years 2000 to 2999, as any date is. Zones are compared by name, so GB isn't Europe/London.
- Each day begins when the one before it ends, and ends at midnight in its own zone. So a move's first
  day can have up to 50 hours, or none if that midnight has already passed.
- A trace's ends round to the nearest minute. One that's left with no minute is counted in the reply
  as `too_short`, and isn't kept. One that crosses midnight is split, and each part is deleted by itself.
- Sending a trace again adds nothing. One that has changed is a new trace, so she deletes the old one.
- Traces are kept until she deletes them. Nothing expires, and nobody can delete the traces of a
  lawyer who has left, unless she's given her role back to do it.
- A day is cut wherever its evidence changes. A gap between traces is a stretch too. The time before
  the first and after the last isn't asked about, but she may answer for it.
- A pause is a gap of 1 to 5 minutes between a day's traces, whatever she has answered. If the minutes
  just before and after it have the same evidence, it has that too, and shows the traces of the minute
  before. Any other pause is guessed not billable, at 80%. A pause's minutes teach nothing.
- An all-day entry is a calendar entry that covers every minute of a day in her zone, however long that
  day is, or every minute but the last. If the day has any trace that isn't one, even another
  calendar entry, it belongs to no stretch and hides no pause. It's still listed, and counts toward
  the day's limits. On a move's first day, it needn't cover the hours before the new zone's midnight.
- Each day's part of a calendar entry is judged by itself. One from Monday noon to Wednesday noon is
  all-day only on Tuesday, and its other two parts suggest and teach a matter.
- The exception is an entry that starts at a date's midnight, in that date's zone, and lasts until its
  23:59 or longer. Any part that a move east puts on an earlier day is all-day too, even if the move is
  then dropped. A part that an earlier release saved stays ordinary until she deletes it and sends it again.
- An answer covers whole minutes that have passed, in one stretch. It may be just a part of it.
- A trace that's added or deleted later never changes an answer.
- Documents, contacts and task names match whatever their case. Turkish İ and ı don't match i and I.
- In a task's name, ‘ and ’ match '. A task is shown with the straight one, unless an earlier
  release confirmed it. The day's stretches show an earlier release's answers as they were saved.
- If an earlier release billed one apostrophe of a task and left the other as a draft that day, the
  draft is refused as `already_confirmed`. Once she recalls the entry, the two are confirmed as one.
  Two entries that were both confirmed stay as they are.
- Other characters that only look alike, such as another script's letters, don't match, in tasks,
  banned phrases or accounts. So two such spellings of a task are each rounded.
- A contact that has only digits and a phone number's punctuation matches by its digits, and is one
  word. It's saved in ASCII, with a hyphen for a dash or a slash. A keyword of digits and hyphens
  also matches without its hyphens.
- Her answers teach only her own guesses, in any zone. Withdrawing an answer, or deleting its traces,
  undoes that.
- An answered minute teaches each document or contact once, however many traces cover it.
- Minutes that she answers for during a call give only a weak guess for a document in another trace.
  By themselves, all of a stretch's weak guesses come to 50% at most. Such a document does count as
  answered for. Contacts learn in full, in any trace, and so does a document that's in the trace of
  every call at the time. Once she has answered for a document outside any call, only those minutes
  count for it.
- Guesses also come from a matter's code or keywords, as words in a trace. A keyword that over 50
  matters share is ignored. A stretch has up to three guesses.
- A trace's other keywords count equally, and together for as much as one. If it has over 20 different
  ones, none counts. If they point to over 20 matters, only the 20 with the most count, and ties go by code.
- A code that has a letter is also found where a hyphen joins it to other text, as in
  BIRCH-1-draft.docx. One that's inside a longer code in the same place doesn't count. A code without
  a letter has to be a whole word, hyphens included, so 2026-11-30 doesn't have the code 2026.
- A code of digits alone counts only as one of its matter's keywords, and never as a code. So its matter
  shares it with any that have that keyword, and is one of the 50.
- Traces with the same kind, title, document and contacts are the same evidence. They don't cut a
  stretch, and count once toward its guesses. The order of the contacts doesn't matter.
- A stretch is doubtful unless a guess has 75% confidence. Likely stretches are asked about last, and
  one that isn't over yet isn't asked about. Of two that tie, the earlier comes first.
- While a stretch has a document or a contact that she has never answered for, its guesses are shown
  with at most 74%, except for a matter whose code is in one of its traces.
- Each likely stretch that's over is proposed with its best guess, or else held: as `too_long` if it's
  over four hours, pauses included, or as `already_confirmed` if its task is. A held one is still a question.
- A proposal takes the task name of her nearest answer that day that has its matter and shares a
  document or contact with it, or else is unnamed. Nearness is the time between the two, and the earlier
  wins a tie. An answer has the documents and contacts of its stretch, even if that's only a pause.
- A total's evidence is in order of time, with a trace's document before its contacts, each as it's
  first spelled. Time that isn't billable is totaled under the task "".
- A batch's answers are checked in order, each as if it were sent singly after those before it. One
  that can't be read, even for its date, gets 400 in its turn, with its `index`.
- Undoing a batch withdraws all that remain of it, or none if any is in a confirmed entry. A batch
  that's unknown, someone else's or has no answers left gets 404.
- She writes each description herself. Nothing is copied from a trace, and task names stay private.
- Fragments are one task if they have the same day, matter and task name. She may leave the name
  out, and a matter's unnamed fragments for the day are then one task.
- A task ends at midnight. Each day's fragments are added and rounded by themselves.
- Time is rounded up to the client's increment. Rounding is nobody's minute, so a day's billed total
  can be more than the time that passed.
- A task's name is shown in lower case, and has up to 200 characters in that form.
- A confirmed task can't gain or lose a fragment. She recalls the entry, and confirms the new total.
- A recalled entry leaves no record, even if it had been accepted, invoiced and released.
- New terms apply to entries that are confirmed afterward.
- A description's words are split at spaces and punctuation, apart from apostrophes, and each needs
  a letter or a number. A banned phrase needs a word, and matches whole words, whatever their case.
- In descriptions and banned phrases, ‘ and ’ count just as ' does. A description has up to 4,000 bytes,
  and each of the three counts as one.
- Text without spaces, such as Chinese, counts as one word, and a banned phrase inside it isn't found.
- Invisible characters, such as a zero-width space, are ignored in matching task names and in
  checking a description. The description is saved as she wrote it.
- A client with activity codes needs one on each entry, and a client without any accepts none.
- Codes are capital letters, digits and hyphens. Clients and matters can't be removed.
- A submission is saved whole or not at all. It has up to 1,000 traces, 100 days and 1 MiB.
- A trace lasts up to 31 days, and has up to 50 contacts. A day has up to 1,000 traces, and 50 at once.
- There's no limit on how much one lawyer stores in all.
- Questions cover up to 31 days at a time, and each shows up to 10 of its traces.
- Proposals cover up to 31 days too, with the earliest 500 answers and the earliest 500 held stretches.
- A batch has 1 to 500 answers, on any days, and up to 2 MiB, which is room for any proposals.
  Other people's writes wait while it's saved or undone. That takes seconds only if its traces have
  tens of thousands of different documents and contacts.
