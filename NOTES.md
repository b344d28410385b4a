# Notes

## Rules that must always hold
1. One client's folder never receives another's credentials.
2. A folder is the same folder however its path is written.
3. Nothing is lent unless I approved that profile for the process that asks, or gave one of its ancestors an inheritable approval.
4. A reused process number never inherits the earlier process's approvals.
5. Nothing is lent from a lock until an unlock that came after it, not even a loan that was being saved when the lock arrived. Production approvals end at the lock, and don't return on unlock.
6. An approval that has gone idle is over.
7. A secret leaves only in a loan. It's never in a list, in the log or readable on disk.
8. No production secret is lent while the helper is silent, or under an approval from before a silence.
9. No approval outlasts a restart of the service.
10. No folder is given to a client while another has it in another spelling.
11. Approving a request gives only the profile that it showed, on the terms that profile then had, to the very process that it showed as the terminal.
12. A request, waiting or denied, never changes whether a secret is lent, or which one.
13. An undo gives nothing that the revoke didn't take away.
14. Until I undo its revoke, an approval lends nothing and isn't in the status.
15. A revoke that removes nothing from the status leaves the undo as it was.
16. Nothing that the helper reports can make the status, the requests or an undo too large to answer.

## Other rules that a user would notice

### Folders and profiles
- One client's folder may be inside another's. The nearest decides alone, and a credential that its profile lacks is never looked for further out. So an inner folder gets the outer client's credentials, if that profile is approved, when it has been removed, was never configured, or was only configured through a symbolic link.
- Two folders are spellings of one if their whole paths differ only in case, by Unicode's default rules, or in how accents are encoded. One client may have several. If two clients' spellings are already stored, each goes on deciding for its own path, and giving either again is refused until one is removed.
- Changing a profile's `production` or `idle_seconds`, or removing it, ends its approvals. It can't be removed while a folder uses it.

### Processes
- A tool that has the tool token is believed about which process it is. That stops mistakes, but not a hostile program that names an approved process.
- Every reported start is a new process, even if it repeats a number and a start time. Any other event about a process that isn't running is ignored.
- Ancestry runs only through running processes. A start whose parent isn't running has no ancestors, and when a process exits, those below it stop inheriting from those above it.
- Inheritance doesn't stop at a terminal's mark. A terminal that's started from an approved one inherits its approvals, production included, and opens no request.
- A process whose reported folder is missing, relative or too long has no folder, and can borrow nothing.
- A reset that fails partway may have forgotten only some processes. If it forgot any, every approval and every request has ended.

### Approvals and loans
- An approval covers all of one profile's credentials, and may be given wherever its holder is. It only works in that profile's folders. Approving the same process and profile again replaces it.
- A loan uses the nearest approval that allows it, and restarts the idle time of that one alone. A refusal restarts nothing, and neither does a secret that can't be decrypted.
- Idle means that nothing was borrowed under the approval. The keyboard doesn't count, and steady use, as by a background tool, can keep even a production one going for any time. `ends_at` is that idle end, though something else may end the approval sooner.
- Taking back means no more loans. A tool can't be made to forget a secret that it was given.

### Locks, silence and restarts
- The screen counts as unlocked until the helper first says otherwise. A lock pauses the approvals that aren't for production, which work again at unlock unless they've gone idle. An unlock ends production approvals too, since a lock may have been missed.
- While the helper is silent, locks and exits go unreported, and the processes that are known go on using their ordinary approvals, however long the silence lasts.
- A loan is withheld and decided again if a lock arrives while it's being saved, or if it's for production and a silence begins then. It gets `screen_locked` while that lock lasts, even if nothing can be saved. Otherwise a production one has lost its approval, and opens a request like any other. The approval's idle time may have restarted.
- A restart keeps the profiles, credentials, folders and processes, and a saved lock, however the service stopped. It forgets a lock that couldn't be saved.

### Time
- An idle time and a request's five minutes go on while the screen is locked or the laptop sleeps. A sleep also counts towards the helper's 60 seconds.
- Setting the clock back by over a minute, in one step or several, ends every approval and every request. A smaller step lengthens them by that much, even those that begin just after it. The date makes no difference to the helper's 60 seconds.

### Requests
- A request keeps the terminal and the profile that it was opened for, even if the tool exits, the terminal moves, or the folder is given another profile.
- A request shows only its last loan, but approving it lets every tool in that terminal borrow any of the profile's credentials.
- There may be 100 requests, and a new one displaces no other. So 100 that are all denied still keep the next out, though the status says that none is waiting.
- In approving a request, a bad body gets its 400 after `screen_locked` and `unknown_request`.

### Revokes and undos
- Revoking an approval that has ended gets 404, even if it was ended by a lock that couldn't be saved. One that a lock has only paused can be revoked. `DELETE /approvals` gets 204 even if there's none.
- Rules 4, 5, 6, 8, 9 and 11 outrank an undo. It gets 200 and is used up even if all that the revoke removed has ended since, so it never gets `helper_silent`.
- Only the approvals that would come back count towards an undo's `too_many`, and only they end a request, even a denied one.

### A full disk or a full memory
- A lock counts even if it can't be saved, but a revoke or a loan doesn't. On a disk that's full beyond the store's reserve, a revoke gets 507, and its approvals lend again once there's room. Nothing is lent on a full disk, since a loan saves its approval's new end, though a secret that can't be decrypted still gets `secret_unreadable`.
- Requests are kept in memory, so they're opened, joined and denied even on a full disk. But while an approval has ended and the disk can't record that, a loan or a denial fails with the disk's error, unless it was an unsaved lock that ended it. So does a denial that has an idempotency key to save.
- The number of processes has no limit, so reports can fill the service's memory. A long status may then get 503, and an undo 507, until some have exited or been reset. Rule 16 is about the size of a reply, and not about that.
- A revoke still works when memory is full. If there's no room to keep what `DELETE /approvals` removes, there's nothing to undo. If there's no room even for its idempotency key, a repeat revokes again, and takes any approval that was given since. Finding that out takes some memory, so with a `STET_MEMORY` under 100M that's full, revoking 1,000 of the largest approvals may get 507 or 503.

### What a call may send
- A secret is 1 to 32,768 bytes of text, a reason up to 1,000, and a normalized path up to 4,096, with its last slash. An idle time is a second to a year.
- A `program` of over 1,000 bytes that an earlier release stored is shown whole until its process is gone, and rule 16 doesn't cover it.
- A PUT's own name is checked before its profile and its body. But a path that the server won't read is refused before even the token is checked, and without `field`. So a name gets 400 `odd_path` if it has a control byte, or it or a part between its slashes is `.` or `..`, and 400 `bad_http` if it isn't UTF-8.
- `DELETE /approvals` and `DELETE /processes` ignore a query or a body, so `DELETE /approvals?pid=50` revokes every approval.
- An idempotency key lasts ten minutes, and there's no limit on how many there are. A loan, a lock and a reset ignore it, and run every time.
