# Reviews

Both bugs below have since been fixed, as have the first review's question 8 and the second's question 4. The owner decided that the other questions stand as built, and NOTES.md or README.md gives each as a limit.

## 2027-01-07, of commit 4961528

I found two small bugs. Both are in revoking, both need a full disk or full memory, and neither lends a secret.

**Tried, on the built program:**
- 50,000 random calls, with restarts, against a model of my own, comparing the status and the requests after each.
- Strangers and wrong tokens, repeated keys, 600 races of two undos and three loans with a lock, a reused number or a changed profile, and kills while it was busy.
- The edges of idleness and of the helper's 60 seconds in real time, a paused service, and the README's example.
- Odd paths and secrets, 24 pairs of look-alike folder names, paging over the longest folders, and 1,000 of the largest approvals.
- A full disk, full memory, two services on one data folder, and data that was cut short, linked or replaced.

I didn't try a real sleep, a reboot or a change of the date.

### Bugs, worst first

**1. After a lock that couldn't be saved, revoking an approval that has already ended loses the undo.**

Input, starting from the ticket's three approvals:
1. `DELETE /approvals/40/acme-dev` gets 204.
2. The disk fills, `POST /screen/lock` gets 507, and the disk recovers. (I set the service's file size limit to 0 by `prlimit`, with SIGXFSZ ignored, and then lifted it.) The status now says locked, and no longer has acme-prod.
3. `DELETE /approvals/40/acme-prod`, then `POST /screen/unlock`, then `POST /approvals/undo`.

Right answer: that revoke gets 404, and the undo restores acme-dev for 40, as happens if the lock was saved. NOTES.md says that a lock counts even if it can't be saved, so acme-prod had ended. TICKET.md says that a revoke that removed nothing doesn't count as one.

What it did: the revoke got 204, and the undo got 200 with an empty `restored`. The acme-dev approval and its origin were lost.

**2. With memory full, a repeat of `DELETE /approvals` under its idempotency key revokes again.**

Input:
1. Give 1,000 large approvals and fill the memory, as test/low_memory.py does.
2. `DELETE /approvals` with `idempotency-key: b` gets 204.
3. Report the same exits as that script, to free memory. An undo gets `nothing_to_undo`, which shows that there was no room to keep the revoke.
4. `POST /approvals` for process 5 gets 201.
5. A few seconds after step 2, repeat it with the same key.

Right answer: 204, and process 5 keeps its approval, as happens when there was room. NOTES.md says that a key lasts ten minutes, and names only a loan, a lock and a reset as ignoring it.

What it did: 204, and the new approval was revoked, in 10 runs of 10.

### For the owner to decide

README.md, NOTES.md or an earlier closing note already describes each of these. I saw each one happen, and each could hurt a user.

1. **A client's folder inside another's can get the outer client's secret.** With Globex at /work/acme/globex, remove that folder's entry, and a tool there gets Acme's `aws` under Acme's approval. So does a tool in Globex's real folder, if that's inside Acme's and was configured through a symbolic link. This is the nearest thing to breaking "one client's folder never receives another's credentials". Should nesting two clients be refused?
2. **The tool token is enough to borrow as any approved process.** My script was none of the reported processes, and got the production secret by naming one.
3. **A terminal that's started from an approved one inherits its approvals,** production included, even if it's marked as a terminal of its own. It opens no request, and the status shows only the outer one. That could be every pane of a tmux server, or an editor's terminals. Should inheritance stop at a mark?
4. **One malformed event loses its whole report.** An exit of 40, sent along with a start whose folder wasn't valid text, got 400, and 40's child went on borrowing production. It's up to the helper to leave such folders out.
5. **A restart between a revoke and its undo loses what was revoked.** The undo gets 200 with an empty `restored`, and doesn't say why. That follows from rule 9, though the ticket names only a newer approval as a reason for one not to come back.
6. **A revoke on a full disk gets 507 and has no effect.** Once there's room the approvals lend again, production included. A lock counts even then. Should a revoke?
7. **A restart forgets a lock that couldn't be saved.** Before any unlock, I could approve production and borrow it.
8. **`program` has no length limit.** With 1,000 approved processes whose programs are 128 KB each, the status gets 507 and an undo gets 413. Revoking still works.

## 2027-01-07, second review, of commit 89742e8

I looked where the review above didn't, and found no new bug. The code hasn't changed, so its two bugs and eight questions are still open.

**Tried, on the built program:**
- Sleeps, a reboot, and dates set forward and back by a second up to decades, with approvals, requests and an undo under way. The edges of a denial's five minutes and a key's ten.
- Data from four earlier releases, some with two clients' spellings of one folder, and going back to each release and forward again.
- A disk that stalls for 3 to 65 seconds, under 25 sequences of overlapping locks, unlocks, loans, revokes and undos.
- One failed write or sync under each of 11 kinds of change, and then a restart. A disk that runs out of space, and a start on one. There the store's reserve let both revokes through, so question 6 above only arises when the reserve can't help.
- Odd URLs, headers, cursors and JSON, and malformed secrets, none of which reached the log.
- Reports of 8 MiB, the longest non-ASCII folders, a lock among 200 busy tools, and removing a profile with 5,000 of the largest secrets. No call that I timed took over 0.2 seconds.

The clock and the disk were simulated, by changing the answers to the service's system calls. I didn't try a real sleep, reboot or power cut, a real helper, or macOS.

### For the owner to decide

I saw each of these happen. NOTES.md or README.md allows the first six, at least in part, and says nothing of the last.

1. **A dead helper leaves ordinary approvals open.** With no report for 22 hours, a tool that borrowed every 800 seconds got its secret each time, and I could still give new approvals. No lock or exit would be heard in that time. Should a long silence end them too?
2. **A background tool can keep production open for any time.** With no lock, one loan every 800 seconds kept a 900-second approval for 24 hours. A credential refresher would do that. Should an approval have a greatest age?
3. **A request shows only its last loan, but approving it covers them all.** One tool asked for `root-db`, and another in that terminal then asked for `aws`. The list showed `aws` and a count of 2. I approved it, and the first tool got `root-db`. Should a request list each credential that was asked for?
4. **On a stalled disk, a secret can go out long after a lock.** I held a loan's sync for 35 seconds, and sent a lock 0.2 seconds after the loan. The production secret was sent when the sync ended. A loan is withheld if a silence begins while it's being saved. Should it be for a lock?
5. **A hundred requests hide the next, even if they're all denied.** After 100 unmarked processes had each been denied, a marked terminal's loan got `approval_needed` with no request, and the status said `waiting: 0`. Should a new request displace a denied one?
6. **A small step back of the clock also lengthens approvals that are given after it.** I set it back 55 seconds, and then approved a production profile whose idle time is 5 seconds. Its first loan, 50 seconds later, got the secret. It's never more than a minute extra.
7. **`DELETE /approvals` ignores a query or a body.** `DELETE /approvals?pid=50&profile=dev` got 204 and revoked every approval. That's an easy slip, since a folder is removed by a query. An undo mends it, if you notice. Should it get 400?
