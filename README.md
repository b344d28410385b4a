# Laptop credential broker

A local HTTP service that lends credentials to terminal sessions. The nearest configured folder chooses a client's profile, and a tool gets a secret from it only if you've approved that profile for the tool's process or one of its ancestors. A loan that has no approval leaves a request, which you approve or deny with one call. Approvals end on idleness or when the service restarts, and production ones at screen lock or when the helper falls silent. [NOTES.md](NOTES.md) has the rules and the limits.

It relies on a trusted helper to report processes and the screen. The helper isn't part of this project.

## Running it

    stet build
    DEVELOPER=$(openssl rand -hex 16) HELPER=$(openssl rand -hex 16) TOOL=$(openssl rand -hex 16)
    KEY=$(openssl rand -hex 32)
    TOKENS="developer:$DEVELOPER,helper:$HELPER,tool:$TOOL" SECRETS_KEY=$KEY tmp/main &

It listens on 127.0.0.1 alone, at `PORT` (8080), and saves its data in the folder `DATA` (data). Keep `SECRETS_KEY`, since the stored secrets can't be read without it. Keep the developer's and the helper's tokens out of your terminals' environment, or any tool there could approve itself.

Once it prints `ready`, this sets up a client, plays the helper by hand, asks for a credential and answers the request. Run it within a minute, or the helper will count as silent:

    call() { curl -s -w '\n' -H "authorization: Bearer $1" -X "$2" "127.0.0.1:8080$3" ${4:+--json} ${4:+"$4"}; }
    call $DEVELOPER PUT /profiles/acme-prod '{"client":"acme","production":true,"idle_seconds":300}'
    call $DEVELOPER PUT /profiles/acme-prod/credentials/aws '{"secret":"AKIA-EXAMPLE"}'
    call $DEVELOPER POST /folders '{"folder":"/work/acme","profile":"acme-prod"}'

    call $HELPER POST /processes/events '{"events":[
      {"type":"start","process":{"pid":40,"started":100},"folder":"/work/acme","program":"zsh","terminal":true},
      {"type":"start","process":{"pid":41,"started":105},"parent":{"pid":40,"started":100},"folder":"/work/acme/api","program":"aws"}]}'

    ASK='{"process":{"pid":41,"started":105},"folder":"/work/acme/api","credential":"aws"}'
    first_request() { call $DEVELOPER GET /requests | sed 's/^{"items":\[{"id":"\([^"]*\)".*/\1/'; }
    call $TOOL POST /loans "$ASK"    # approval_needed, with the id of its request
    call $DEVELOPER GET /requests    # terminal 40 wants acme-prod, for aws
    call $DEVELOPER POST /requests/$(first_request)/approve '{"reason":"hotfix"}'
    call $TOOL POST /loans "$ASK"    # the secret
    call $DEVELOPER GET /status      # what's unlocked, its origin, and when it ends

    call $HELPER POST /screen/lock
    call $HELPER POST /screen/unlock
    call $TOOL POST /loans "$ASK"    # approval_needed again, with a new request
    call $DEVELOPER POST /requests/$(first_request)/deny
    call $TOOL POST /loans "$ASK"    # denied

## Routes

| Caller | Route | Body, or what it does |
|-|-|-|
| tool | `POST /loans` | `process`, `folder`, `credential`. Returns `secret` and `approval` |
| developer | `GET /status` | `screen_locked`, `helper_silent`, the number of requests `waiting` that aren't denied, and each approval's `unlocked`, `origin` and `ends_at`. `origin.request` is null if it was given directly |
| | `GET /requests` | All the requests as `items`, in the order they were opened |
| | `POST /requests/:id/approve` | `{}`, or a `reason`. Gives its terminal an inheritable approval for its profile, with the reply and the refusals of `POST /approvals` |
| | `POST /requests/:id/deny` | Its loans get `denied` for five minutes. Denying it again changes nothing, and you may still approve it |
| | `POST /approvals` | `process`, `profile`, `inheritable`, and optionally `reason` |
| | `DELETE /approvals/:pid/:profile`, `DELETE /approvals` | Revokes one, or all |
| | `POST /approvals/undo` | Puts back what your latest revoke removed, and returns those approvals as `restored` |
| | `PUT /profiles/:name` | `client`, `production`, and optionally `idle_seconds` (900) |
| | `PUT /profiles/:profile/credentials/:name` | `secret` |
| | `POST /folders` | `folder`, `profile`. Gets 409 `other_client` if another client has that folder, even in another case or with its accents encoded differently |
| | `DELETE /profiles/:name`, `/profiles/:profile/credentials/:name`, `/folders?folder=PATH` | Removes it |
| | `GET /profiles`, `/profiles/:profile/credentials`, `/folders`, `/processes` | A page of `items`. Pass its `next` as `?from=` for more |
| helper | `POST /processes/events` | Up to 1,000 `events`, in up to 8 MiB, each with a `type` and a `process`: `start` (with `parent`, `folder`, `program`, `terminal`), `move` (with `folder`) or `exit` |
| | `DELETE /processes` | Forgets every process, and so every approval and request |
| | `POST /screen/lock`, `POST /screen/unlock` | Reports that event |
| anyone | `GET /healthz` | |

A process is its `pid` and its start time, `started`. That's an integer in any unit that the helper and the tools share, such as field 22 of Linux's /proc/PID/stat. That one starts again at each boot, so the helper's reset matters (see below).

A name is 1 to 100 ASCII letters, digits, dashes or underscores. A PUT of a profile or a credential under any other gets 400 `bad_request`, with `field` "name". Elsewhere in a path, such a name gets 404.

Only the first 1,000 bytes of a reported `program` are kept, less any character that the cut would split.

An error has a code in `error`, and a `message`. A loan is refused with the first of these that applies:

| Status | `error` | Meaning |
|-|-|-|
| 409 | `screen_locked` | The screen is locked |
| 409 | `unknown_process`, `folder_mismatch` | The helper hasn't reported that process, or not in that folder. It may be a moment behind, so try again |
| 404 | `no_profile` | No configured folder has that one inside it |
| 409 | `folder_spelling` | The nearest folder is only configured in another case, or with its accents encoded differently |
| 404 | `unknown_credential` | The folder's `profile` has none by that name |
| 403 | `denied` | It has no approval, and you've denied its terminal's `request` for that `profile` |
| 403 | `approval_needed` | Approve that `request`, or that `profile` for the process or an ancestor. There's no `request` if there are 100 already, or it couldn't be stored |
| 500 | `secret_unreadable` | It was stored under another `SECRETS_KEY`. Restart with that key, or store the secret again |

**An approval** is refused with 409 `screen_locked`, 404 `unknown_profile`, 404 `unknown_process`, 409 `helper_silent`, or 409 `too_many` if it would make over 1,000, in that order.

**A request** is one terminal's, for one profile. A process's terminal is itself if the helper marked it, else its nearest marked ancestor, else itself. A loan that gets `approval_needed` opens a request, or joins the one that's there. Each has an `id`, `profile`, `client`, `production`, `denied`, `opened_at` and `ends_at`, its `terminal`'s `process` and `program`, the `count` of its loans, and the `last` one's `process`, `program`, `folder` and `credential`. It ends for good, and its id then gets 404 `unknown_request`, in just these cases:
- five minutes after its last loan, or after its denial
- when its terminal is given an inheritable approval for that profile, by either route
- when its terminal exits, is forgotten or loses its number
- when its profile is changed or removed
- when the service starts, or the clock is set back by over a minute.

**An undo** takes back your latest revoke that removed something, once. Each approval comes back with the `inheritable`, `origin` and `ends_at` that it had, and an inheritable one ends its holder's request for that profile. One doesn't come back if its process has a newer approval for that profile, or if it would have ended meanwhile, as by idleness, its process's exit, a change to its profile or a restart, or for production a lock or a silence. So `restored` may be empty. An undo is refused with 409 `screen_locked`, 404 `nothing_to_undo`, or 409 `too_many` if it would leave over 1,000 approvals, in that order, and you can then try again.

**A tool can wait for your answer** by repeating its loan each second, until the reply is no longer `approval_needed`. It then has the secret, `denied` or another refusal.

**A helper should mark each terminal's shell,** with `"terminal":true` in its `start`. That's the shell that a terminal window or tab, a tmux pane or an SSH session starts. Approving a request covers everything below its terminal, so don't mark the terminal program or tmux itself, which all the terminals share. Don't mark a subshell or a script either, or its request will end when it exits.

**A helper** sends its reports in order, parents before children, and waits for each reply. It retries with the same `idempotency-key` header, and never uses a key for two reports. A lock mustn't wait behind a report of events that's being retried. One malformed event gets the whole report a 400, so leave out a `folder` or a `program` that isn't valid UTF-8. When it starts, or may have missed an event, it calls `DELETE /processes` and then reports every running process and the screen.

**A helper should send a report every 15 seconds,** with `{"events":[]}` if it has nothing to say. It's *silent* from the service's start until a call on one of its routes succeeds, and again 60 seconds after the last that did. A repeat of an idempotency key counts, and a call that gets any error doesn't. Silence ends every production approval for good, and approving a production profile meanwhile gets 409 `helper_silent`. Other approvals are given and used as usual.

**Symbolic links aren't followed,** since the service never looks at your folders. Configure, report and ask with real paths, as `pwd -P` prints them.

## What's proved, and what's tested

The proofs cover calls that return, and assume that the store and the other libraries work as documented. None shows that the helper, a tool or the clock tells the truth.

Most proofs are about the code that decides, or about what may be saved. So these are **only tested**, in every group below:
- that a route passes on what it was sent, and sends the right reply or error code, unless a rule says that's proved
- that a route succeeds when it should. Even a granted loan can fail, as on a full disk or under the wrong key
- which caller may use each route, though the token is checked on every call
- which folder names count as spellings of one another
- that the service keeps track of a lock that it couldn't save. Below, "locked" means a saved lock
- that setting the clock back ends every approval and request, and what a restart keeps and ends, except as stated below.

**Proved of a loan,** whatever is stored and whatever is asked:
- Nothing is lent while the screen is locked. A loan also checks first for a lock that couldn't be saved, and an unlock clears only the unsaved locks that came before it.
- A secret is sent only if the count of locks is the same after its save as it was before its last such check. That each lock is counted as it arrives, and that the loan is otherwise decided again, are only tested.
- The secret is the one by that name in the profile of the nearest configured folder to where the helper saw the process. The search never goes past a folder that's configured in another spelling.
- It needs an approval for that profile that hasn't reached its end. The process has to hold it, or inherit it from a running ancestor. The nearest such approval is used, and is the one that's renewed.
- An approval that was given to an earlier process with the same number is never used.
- If the screen is unlocked, the helper saw the process there and the folder has a profile, the decision is to lend, unless the credential or the approval is missing.
- The route decides on the process, folder and name that it was sent, decrypts only what was granted, and replies with that. No other code decrypts a secret.
- A loan restarts an idle time only once its secret has been decrypted.

That decrypting gives back what was stored is only tested.

**Proved of an approval:**
- Only the developer gives one, or changes anything in one but its times. It's always for a running process.
- It's stored for the process and the profile that were asked for, and is inheritable only if that was asked. It's refused only at a lock, at the limit, for an unknown profile or process, or for production while the helper is silent.
- Only a tool renews one, and never one that has reached its end. Giving or renewing it sets its end to exactly its profile's idle time from then.
- It ends when its process exits, is forgotten or loses its number.
- It ends when its profile is changed or removed, so making a profile non-production can't carry one through a lock.
- A lock or an unlock ends every production approval, and no approval is given or renewed while the screen is locked.
- One from before the service started is never renewed, and they're all gone by the time that a new one is given.

**Proved of the helper's silence:**
- It begins exactly 60 seconds after the last call that was counted, and lasts until the next.
- Once a silence is noticed, even one that's over, the production approvals end and the others stay. No production approval is given or renewed until the helper is back.

That each of the helper's calls is counted just when it succeeds, that the other routes notice a silence at once, that a sleep counts and the date doesn't, and that a loan is withheld if a silence begins while it's being saved, are only tested.

**Proved of a request:**
- Requests make no difference to whether a secret is lent, or which one. Opening, joining or denying one changes nothing else.
- A loan opens or joins one only if it was refused for want of an approval. The request is for that profile and the process's terminal, and it counts the loan and keeps its process, folder and credential. A denied one is left as it was.
- Such a loan gets no request only if there are 100 others.
- Approving a request gives an inheritable approval to the very process, and for the profile, of the request that has that id. That request hasn't reached its end, and no other approval is given or replaced.
- A request ends when its terminal exits, is forgotten or loses its number, when its profile is changed or removed, or when its terminal is given an inheritable approval for that profile. So you approve the terms that it was opened under.
- Only a tool opens or joins one, and only the developer denies one. Each sets its end to exactly five minutes from then. One that's denied or has reached its end is never joined or extended.

That no id is used twice, that a denial goes to the request with that id, the list's order, `waiting`, and that a lock, a silence or revoking ends no request, are only tested.

**Proved of a revoke and its undo:**
- What's kept for an undo makes no difference to a loan or to the status.
- Only an approval that the developer removes is kept, and just as it was. None from before a restart is kept. Keeping one revoke's approvals drops those of the one before.
- A kept approval ends with its process, or when its profile is changed or removed. A production one also ends at a lock, an unlock or a silence that has been noticed.
- Only the developer brings one back, just as it was, before its end and once.
- An undo brings back each one that's still kept, unless there's a newer one, and gives or replaces no other. It ends the requests of just the inheritable ones that come back, and never leaves over 1,000 approvals.
- An undo is refused at a lock, or with no revoke to undo. Otherwise the decision is to refuse only if the approvals and the kept ones together are over 1,000. A refusal puts nothing back.

Which approvals each route revokes is only tested, so it isn't proved that the one you named stops lending. Nor is it proved that a revoke which removed nothing doesn't count, or that one with no room to be kept leaves no earlier one to undo. Those are tested, as are that `too_many` counts only the approvals that would come back, and that nothing else ends a kept one early.

**Proved of folders and profiles:**
- Two absolute paths are the same folder exactly when they lead to the same names, after doubled slashes, `.` and `..`. A path is refused only if it's relative, has a NUL or is too long. That configuring or removing a folder normalizes its path is only tested.
- A folder is refused exactly when its profile is unknown, or another client has it in any spelling.
- A profile or a configured folder doesn't move to another client without first being removed.
- No credential or folder is saved without its profile, or left behind by it.

**Proved of processes:**
- Only the helper changes the processes or the lock, and a running process keeps its parent, its start time and its mark.
- A start is stored with the start time, the folder and the mark that were reported, under the parent that it names if that one is running. A move changes only the folder, and an exit removes the process. No other process changes, or loses its approvals or requests.
- No program of over 1,000 bytes is newly stored, and a start keeps as much of its program as fits.
- Each step of a reset leaves no approvals or requests, and the last leaves no processes.

That a report's events are applied in order, and that the longest status, requests and undo can be answered, are only tested.

The rules on who may change what, and on what may be saved, are checked again at each save. Data that's already stored isn't checked again. A normalized path is checked on every call for an empty, `.` or `..` part.

**Proved of secrecy:** replacing a secret makes no difference to the status, to the lists of profiles, folders, processes and requests, to whether or why a loan isn't granted, or to the grant of another credential. That says nothing of timing. The list of a profile's credentials, the other routes and the bytes that are sent are only tested, by running the service with two different secrets and comparing all that everyone but the borrower receives.

**Also only tested:** that the lock, reset, revoke and other routes do what they say, that idle approvals are cleared away, what the status and the lists show, that secrets stay out of the log and the disk, races, and what survives a crash. src/model.tests compares the service with a plain model on generated histories of every route that writes, and test/largest.py runs the built program on a chain of 100,000 processes, a reset of 600,000, programs of 8 MB, and the longest status, requests and undo. test/busy_helper.py sends it 110,000 reports, and test/low_memory.py revokes 1,000 approvals when its memory is full, and tries each route's idempotency key then.
