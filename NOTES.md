# Notes

## Open questions about the spec
- Should the number of processes have a limit? It has none, so reports can still fill the service's memory. A long status may then get 503, and an undo 507, until some have exited or been reset. Rule 16 is taken to be about the size of a reply, and not about that.

## Rules that must always hold
1. One client's folder never receives another's credentials.
2. A folder is the same folder however its path is written.
3. Nothing is lent unless I approved that profile for the process that asks, or gave one of its ancestors an inheritable approval.
4. A reused process number never inherits the earlier process's approvals.
5. Nothing is lent from a lock until an unlock that came after it, not even a loan that was being saved when the lock arrived. Production approvals end at the lock, and don't return on unlock.
6. An approval that has gone idle is over.
7. A secret leaves only in a loan. It's never in a list, in the log or readable on disk.
8. No production secret is lent while the helper is silent, or under an approval from before a silence.
9. No approval outlasts a restart of the service.
10. No folder is given to a client while another has it in another spelling.
11. Approving a request gives only the profile that it showed, on the terms that profile then had, to the very process that it showed as the terminal.
12. A request, waiting or denied, never changes whether a secret is lent, or which one.
13. An undo gives nothing that the revoke didn't take away.
14. Until I undo its revoke, an approval lends nothing and isn't in the status.
15. A revoke that removes nothing from the status leaves the undo as it was.
16. Nothing that the helper reports can make the status, the requests or an undo too large to answer.

## Other rules that a user would notice
- A tool that has the tool token is believed about which process it is. That stops mistakes, but not a hostile program that names an approved process.
- One client's folder may be inside another's. The nearest decides alone, and a credential that its profile lacks is never looked for further out. So an inner folder that's removed, or was never configured, gets the outer client's credentials if that profile is approved.
- Symbolic links aren't followed. If you configure a link to Globex's folder, and the real one is inside Acme's, a tool there gets Acme's credentials.
- A lock pauses an approval that isn't for production. It works again at unlock, unless it has gone idle meanwhile.
- Idle means that nothing was borrowed under the approval. The keyboard doesn't count, and steady use, as by a background tool, can keep even a production one going for any time.
- Taking back means no more loans. A tool can't be made to forget a secret that it was given.
- A loan that's still being saved when a lock arrives is decided again, whatever its profile. So it gets `screen_locked` while that lock lasts, even if the lock or the loan can't be saved. Its approval's idle time may have restarted.
- Inheritance doesn't stop at a terminal's mark. A terminal that's started from an approved one inherits its approvals, production included, and opens no request.
- Ancestry runs only through running processes. When one exits, those below it stop inheriting from those above it.
- Every reported start is a new process, even if it repeats a number and a start time.
- A reset that fails partway may have forgotten only some processes. If it forgot any, every approval and every request has ended.
- An event about a process that isn't running is ignored. A start whose parent isn't running has no ancestors.
- A process whose reported folder is missing, relative or too long has no folder, and can borrow nothing.
- A `program` of over 1,000 bytes that an earlier release stored stays as it is until its process is gone, and rule 16 doesn't cover it.
- An approval covers all of one profile's credentials, and may be given wherever its holder is. It only works in that profile's folders.
- Approving the same process and profile again replaces the earlier approval.
- A loan uses the nearest approval that allows it, and restarts the idle time of that one alone. A refusal restarts nothing, and neither does a secret that can't be decrypted.
- Nothing is lent while the disk is full, since a loan saves its approval's new end. A secret that can't be decrypted gets `secret_unreadable` even then.
- Idle time goes on while the screen is locked or the laptop sleeps.
- Setting the clock back by over a minute, in one step or several, ends every approval and every request. A smaller step lengthens them by that much, even those that begin just after it.
- Production approvals also end at an unlock, since a lock may have been missed.
- Every approval ends when the service starts, however it stopped. Profiles, credentials, folders, processes and a saved lock stay.
- A lock counts even if it can't be saved, as on a full disk. If the service restarts before the helper has sent it again, the lock is forgotten, but every approval has ended.
- The laptop's sleep counts towards the helper's 60 seconds, and setting the date makes no difference. They run from when its call succeeded. A repeat of an idempotency key succeeds, and a call that gets any error doesn't.
- `helper_silent` comes after `screen_locked`, `unknown_profile` and `unknown_process`, and before `too_many`. An approval's `ends_at` is its idle end, though a silence may end it sooner.
- While the helper is silent, locks and exits go unreported, and the processes that are known go on using their ordinary approvals, however long the silence lasts.
- The screen counts as unlocked until the helper first says otherwise.
- Changing a profile's `production` or `idle_seconds`, or removing it, ends its approvals and its requests.
- Two folders are spellings of one if their whole paths differ only in case, by Unicode's default rules, or in how accents are encoded. One client may have several. If two clients' spellings are already stored, each goes on deciding for its own path, and giving either again is refused until one is removed.
- A profile can't be removed while a folder uses it. Once a folder is removed, the next one out decides for it.
- A request keeps the terminal and the profile that it was opened for, even if the tool exits, the terminal moves, or the folder is given another profile.
- A request's five minutes go on while the screen is locked or the laptop sleeps. A lock, a silence or revoking approvals ends no request, and neither does an approval that isn't inheritable, or is for another process.
- A request shows only its last loan, but approving it lets every tool in that terminal borrow any of the profile's credentials.
- A new request displaces no other. So 100 that are all denied still keep the next out, though the status says that none is waiting.
- A denial only changes the refusal that the terminal's tools get. One that has an approval still gets its secret.
- Requests are kept in memory, so they're opened, joined and denied even on a full disk. But while an approval has ended and the disk can't record that, a loan or a denial fails with the disk's error. So does a denial that has an idempotency key to save.
- A production loan that's withheld, because a silence began while it was being saved, is decided again, so it opens a request like any other.
- In approving a request, a bad body gets its 400 after `screen_locked` and `unknown_request`.
- A revoked approval ends just when it would have if it hadn't been revoked, and an undo doesn't bring it back after that. So rules 4, 5, 6, 8, 9 and 11 outrank an undo. Its idle time goes on while it's revoked, and an undo doesn't restart it.
- An undo gets 200 and is used up even if all that the revoke removed has ended since, as after a restart. It never gets `helper_silent`, since a silence has ended the production approvals.
- Only the approvals that would come back count towards an undo's `too_many`, and only they end a request, even a denied one.
- Revoking an approval that has ended gets 404, even if it was ended by a lock that couldn't be saved. One that a lock has only paused can be revoked. `DELETE /approvals` gets 204 even if there's none.
- `DELETE /approvals` and `DELETE /processes` ignore a query or a body, so `DELETE /approvals?pid=50` revokes every approval.
- Unlike a lock, a revoke that can't be saved has no effect. If the disk is full beyond the store's reserve it gets 507, and the approvals lend again once there's room.
- If there's no room to keep what `DELETE /approvals` removes, as when memory is nearly full, it still revokes them all, and there's then nothing to undo. That takes some memory to find out, so with a `STET_MEMORY` under 100M that's full, revoking 1,000 of the largest approvals may get 507 or 503.
- An idempotency key lasts ten minutes, and there's no limit on how many there are. A loan, a lock and a reset ignore it, and run every time.
- A PUT's own name is checked before its profile and its body. But a path that the server won't read is refused before even the token is checked, and without `field`. So a name gets 400 `odd_path` if it has a control byte, or it or a part between its slashes is `.` or `..`, and 400 `bad_http` if it isn't UTF-8.
- A name is 1 to 100 ASCII letters, digits, dashes or underscores. A secret is 1 to 32,768 bytes of text, a reason up to 1,000, and a normalized path up to 4,096, with its last slash. An idle time is a second to a year. There may be 1,000 approvals at once, and 100 requests, counting those that are denied.
