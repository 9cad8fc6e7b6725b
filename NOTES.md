# Notes

## Open questions about the spec
- **Which way does a client's increment round?** The spec doesn't say. It rounds up. Rounding is
  nobody's minute, so a day's billed total can be more than the time that passed.
- **Does a task run past midnight?** Here it doesn't. Entries are dated, so each day's fragments are
  added and rounded by themselves.
- **What makes two fragments one task?** The same day, the same matter and the same task name. The
  lawyer may leave the name out, and a matter's fragments for the day are then one task.
- **How long are traces kept?** Until the lawyer deletes them. Nothing expires, and nobody can
  delete the traces of a lawyer who has left, unless she's given her role back to do it.

## Rules that must always hold
1. None of my minutes is assigned to two clients.
2. No guess is billed. Only time that I answered for, in an entry that I confirmed, reaches billing.
3. The fragments of one task are added up and rounded once, and the rounding is shown separately.
4. An entry meets its client's increment and description requirements when I confirm it.
5. Nobody but me sees my traces. Billing staff see only finished entries.
6. I'm asked about the largest doubtful stretch first.
7. An entry that billing has accepted doesn't change or vanish under them.
