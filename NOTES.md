# Notes

## Open questions about the spec
1. **Must a tool prove which process it is?** Here it names itself, by process number and start time, and is believed if it has the tool token. That stops mistakes. It doesn't stop a hostile program that has the token from naming an approved process.
2. **May one client's folder be inside another's?** Here it may, as under a home folder with a personal profile. The nearest one decides alone, and a credential that its profile lacks is never looked for further out.
3. **What does a screen lock do to an approval that isn't for production?** Here it pauses it. It works again at unlock, unless it has gone idle meanwhile.
4. **What is idleness?** Here it's a time, set for each profile, in which nothing was borrowed under the approval. The keyboard doesn't count, and an approval that's in steady use has no other time limit.
5. **What is taking back?** Here the service stops lending. It can't make a tool forget a secret that it was already given.

## Rules that must always hold
1. One client's folder never receives another's credentials.
2. A folder is the same folder however its path is written.
3. Nothing is lent unless I approved that profile for the process that asks, or gave one of its ancestors an inheritable approval.
4. A reused process number never inherits the earlier process's approvals.
5. Nothing is lent while the screen is locked. Production approvals end at the lock, and don't return on unlock.
6. An approval that has gone idle is over.
7. A secret leaves only in a loan. It's never in a list, in the log or readable on disk.
