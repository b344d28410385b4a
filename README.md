# Laptop credential broker

If you work for several clients, it's easy to run a command with the wrong client's credentials. This local HTTP service keeps them all, and lends a tool only those that belong to the folder that it's running in.

You store each client's credentials in one or more *profiles*, and give each project's folder a profile. A tool gets a secret from the profile of the nearest configured folder, and only if you've approved that profile for the tool's process or one of its ancestors. A loan that has no approval leaves a *request*, which you approve or deny with one call. Approvals end when they go idle or the service restarts, and production ones also end when the screen locks.

The service relies on a trusted *helper* to report on processes and the screen, and production approvals end if that falls silent. The helper and the tools aren't part of this project, so see [Writing a tool](#writing-a-tool) and [Writing a helper](#writing-a-helper). [NOTES.md](NOTES.md) has the rules that must always hold, and the finer points and limits.

## Running it

These commands build the service and start it, with a token for each kind of caller and a key that encrypts the secrets:

    stet build
    DEVELOPER=$(openssl rand -hex 16) HELPER=$(openssl rand -hex 16) TOOL=$(openssl rand -hex 16)
    KEY=$(openssl rand -hex 32)
    TOKENS="developer:$DEVELOPER,helper:$HELPER,tool:$TOOL" SECRETS_KEY=$KEY tmp/main &

It listens on 127.0.0.1 alone, at `PORT` (8080), and saves its data in the folder `DATA` (data). Keep `SECRETS_KEY`, since the stored secrets can't be read without it. Keep the developer's and the helper's tokens out of your terminals' environment, or any tool there could approve itself.

Once it prints `ready`, this sets up a client, plays the helper by hand, asks for a credential and answers the request. Run it within a minute, or the helper will count as silent:

    call() { curl -s -w '\n' -H "authorization: Bearer $1" -X "$2" "127.0.0.1:8080$3" ${4:+--json} ${4:+"$4"}; }
    call $DEVELOPER PUT /profiles/acme-prod '{"client":"acme","production":true,"idle_seconds":300}'
    call $DEVELOPER PUT /profiles/acme-prod/credentials/aws '{"secret":"AKIA-EXAMPLE"}'
    call $DEVELOPER POST /folders '{"folder":"/work/acme","profile":"acme-prod"}'

    call $HELPER POST /processes/events '{"events":[
      {"type":"start","process":{"pid":40,"started":100},"folder":"/work/acme","program":"zsh","terminal":true},
      {"type":"start","process":{"pid":41,"started":105},"parent":{"pid":40,"started":100},"folder":"/work/acme/api","program":"aws"}]}'

    ASK='{"process":{"pid":41,"started":105},"folder":"/work/acme/api","credential":"aws"}'
    first_request() { call $DEVELOPER GET /requests | sed 's/^{"items":\[{"id":"\([^"]*\)".*/\1/'; }
    call $TOOL POST /loans "$ASK"    # approval_needed, with the id of its request
    call $DEVELOPER GET /requests    # terminal 40 wants acme-prod, for aws
    call $DEVELOPER POST /requests/$(first_request)/approve '{"reason":"hotfix"}'
    call $TOOL POST /loans "$ASK"    # the secret
    call $DEVELOPER GET /status      # what's unlocked, its origin, and when it ends

    call $HELPER POST /screen/lock
    call $HELPER POST /screen/unlock
    call $TOOL POST /loans "$ASK"    # approval_needed again, with a new request
    call $DEVELOPER POST /requests/$(first_request)/deny
    call $TOOL POST /loans "$ASK"    # denied

## What every caller needs to know

A call sends its token as `authorization: Bearer TOKEN`, and only `GET /healthz` needs none. Bodies and replies are JSON. An error has a code in `error`, and a `message`. A change that's repeated with the same `idempotency-key` header is made only once, with the exceptions in NOTES.md.

A process is named by its `pid` and its start time, `started`. That's an integer in any unit that the helper and the tools share, such as field 22 of Linux's /proc/PID/stat.

A folder is an absolute path. Symbolic links aren't followed, since the service never looks at your folders. So configure, report and ask with real paths, as `pwd -P` prints them.

## Setting it up and giving approvals

These routes need the developer's token.

| Route | What it does |
|-|-|
| `PUT /profiles/:name` | Stores a profile, from its `client`, `production` and optionally `idle_seconds` (900). It gets 409 `other_client` if another client has that profile |
| `PUT /profiles/:profile/credentials/:name` | Stores a `secret` |
| `POST /folders` | Gives a `folder` a `profile`. It gets 409 `other_client` if another client has that folder, even in another case or with its accents encoded differently |
| `DELETE /profiles/:name`, `/profiles/:profile/credentials/:name`, `/folders?folder=PATH` | Removes it. A profile's credentials go with it |
| `GET /profiles`, `/profiles/:profile/credentials`, `/folders`, `/processes` | Returns a page of 200 `items`, or a `?limit=` of 1 to 1,000. Pass its `next` as `?from=` for more |
| `GET /status` | Returns `screen_locked`, `helper_silent`, the number of requests `waiting` that aren't denied, and each approval's `unlocked`, `origin` and `ends_at`. `origin.request` is null if it was given directly |
| `POST /approvals` | Approves a `profile` for a `process`, and for its descendants if it's `inheritable`. It may have a `reason` |
| `GET /requests` | Returns all the requests as `items`, in the order they were opened |
| `POST /requests/:id/approve` | Gives the request's terminal an inheritable approval for its profile, with the reply and the refusals of `POST /approvals`. Send `{}`, or a `reason` |
| `POST /requests/:id/deny` | Gives its loans `denied` for five minutes. Denying it again changes nothing, and you may still approve it |
| `DELETE /approvals/:pid/:profile`, `DELETE /approvals` | Revokes one approval, or all of them |
| `POST /approvals/undo` | Puts back what your latest revoke removed, and returns those approvals as `restored` |

**A name** is 1 to 100 ASCII letters, digits, dashes or underscores. A PUT of a profile or a credential under any other gets 400 `bad_request`, with `field` "name". Elsewhere in a path, such a name gets 404.

**An approval** is refused with 409 `screen_locked`, 404 `unknown_profile`, 404 `unknown_process`, 409 `helper_silent`, or 409 `too_many` if it would make over 1,000, in that order.

**A request** is one terminal's, for one profile. A process's terminal is itself if the helper marked it, else its nearest marked ancestor, else itself. A loan that gets `approval_needed` opens a request, or joins the one that's there. Each has an `id`, `profile`, `client`, `production`, `denied`, `opened_at` and `ends_at`, its `terminal`'s `process` and `program`, the `count` of its loans, and the `last` one's `process`, `program`, `folder` and `credential`. It ends for good, and its id then gets 404 `unknown_request`, in just these cases:
- five minutes after its last loan, or after its denial
- when its terminal is given an inheritable approval for that profile, by either route or by an undo
- when its terminal exits, is forgotten or loses its number
- when its profile is changed or removed
- when the service starts, or the clock is set back by over a minute.

**An undo** takes back your latest revoke that removed something, once. Each approval comes back with the `inheritable`, `origin` and `ends_at` that it had, and an inheritable one ends its holder's request for that profile. One doesn't come back if its process has a newer approval for that profile, or if it would have ended meanwhile, as by idleness, its process's exit, a change to its profile or a restart, or for production a lock or a silence. So `restored` may be empty. An undo is refused with 409 `screen_locked`, 404 `nothing_to_undo`, or 409 `too_many` if it would leave over 1,000 approvals, in that order, and you can then try again.

## Writing a tool

A tool has one route, `POST /loans`, which needs the tools' token. It sends its own `process`, the `folder` that it's in and the name of a `credential`, as `ASK` does in the example above. The reply has the `secret`, and the `approval` that allowed it.

A loan is refused with the first of these that applies:

| Status | `error` | Meaning |
|-|-|-|
| 409 | `screen_locked` | The screen is locked |
| 409 | `unknown_process`, `folder_mismatch` | The helper hasn't reported that process, or not in that folder. It may be a moment behind, so try again |
| 404 | `no_profile` | No configured folder has that one inside it |
| 409 | `folder_spelling` | The nearest folder is only configured in another case, or with its accents encoded differently |
| 404 | `unknown_credential` | The folder's `profile` has none by that name |
| 403 | `denied` | It has no approval, and the developer has denied its terminal's `request` for that `profile` |
| 403 | `approval_needed` | The developer has to approve that `request`, or that `profile` for the process or an ancestor. There's no `request` if there are 100 already, or it couldn't be stored |
| 500 | `secret_unreadable` | It was stored under another `SECRETS_KEY`. Restart with that key, or store the secret again |

**An approval** is refused with 409 `screen_locked`, 404 `unknown_profile`, 404 `unknown_process`, 409 `helper_silent`, or 409 `too_many` if it would make over 1,000, in that order.

To wait for the developer's answer, repeat the loan each second until the reply is no longer `approval_needed`. You then have the secret, `denied` or another refusal.

## Writing a helper

These routes need the helper's token, and each answers 204.

| Route | What it does |
|-|-|
| `POST /processes/events` | Reports up to 1,000 `events`, in up to 8 MiB |
| `DELETE /processes` | Forgets every process, and so every approval and request. This is called a *reset* |
| `POST /screen/lock`, `POST /screen/unlock` | Reports that event |

**Each event has a `type` and a `process`.** A `start` may also have a `parent`, a `folder`, a `program` and `terminal`. A `move` has the new `folder`, which is all that can change in a running process, and an `exit` has nothing more. Only the first 1,000 bytes of a `program` are kept, less any character that the cut would split. One malformed event gets the whole report a 400, and none of its events is applied, so leave out a `folder` or a `program` that isn't valid UTF-8.

**Begin with a reset,** and then report every running process and the screen. That matters because start times may begin again at each boot. Do the same whenever you may have missed an event.

**Send reports in order,** parents before children, and wait for each reply. Retry with the same `idempotency-key` header, and never use a key for two reports. A lock mustn't wait behind a report of events that's being retried.

**Send a report every 15 seconds,** with `{"events":[]}` if you have nothing to say. The helper is *silent* from the service's start until a call on one of its routes succeeds, and again 60 seconds after the last one succeeded. A repeat of an idempotency key counts, and a call that gets any error doesn't. Silence ends every production approval for good, and approving a production profile meanwhile gets 409 `helper_silent`. Other approvals are given and used as usual.

**Mark each terminal's shell,** with `"terminal":true` in its `start`. That's the shell that a terminal window or tab, a tmux pane or an SSH session starts. Approving a request covers everything below its terminal, so don't mark the terminal program or tmux itself, which all the terminals share. Don't mark a subshell or a script either, or its request will end when it exits.

## What's proved, and what's only tested

The proofs cover calls that return, and assume that the store and the other libraries work as documented. None shows that the helper, a tool or the clock tells the truth. Most are about the code that decides, or about what may be saved. So three things are **only tested for every rule**:
- Each route passes on what it was sent, and sends the right reply. The exception is a loan, which is proved to decide on what it was sent, and to reply with the secret that was granted.
- A route succeeds when it should. Even a granted loan can fail, as on a full disk.
- Each route admits just the right caller, though the token is checked on every call.

The rules are numbered as in NOTES.md, which has their full words.

| Rule | Proved | Only tested |
|-|-|-|
| 1. A folder never gets another client's credentials | A secret comes from the profile of the nearest configured folder. No profile or folder moves to another client without being removed, and a removed profile leaves nothing behind. | Decrypting gives back what was stored. |
| 2. A path's form makes no difference | Two accepted paths are one folder exactly when they lead to the same names, after doubled slashes, `.` and `..`. Loans and events go by that. | Configuring or removing a folder goes by that too. |
| 3. Nothing is lent without an approval | The process has to hold one for that profile, or inherit one from a running ancestor. Only the developer gives one. | Just the three things above. |
| 4. A reused number inherits nothing | An approval ends with its process, and one for an earlier process with that number is never used. | A report's events are applied in order. |
| 5. A lock stops loans and ends production | Nothing is lent under a saved lock, under an unsaved one that's remembered, or if a lock is counted during the loan's save. Saving a lock or an unlock ends every production approval. | Each lock is counted as it arrives, and an unsaved one is remembered until a later unlock. |
| 6. An idle approval is over | An approval's end is one idle time after it was given or last used. It's never used or renewed after that. | Setting the clock back brings none back. |
| 7. A secret leaves only in a loan | Only a loan decrypts one. Replacing one makes no difference to the status, to the lists of profiles, folders, processes and requests, or to the decision on another credential. That says nothing of timing. | No secret reaches the other replies or the log, or is readable on disk. |
| 8. Silence shuts production | A silence begins 60 seconds after the last call that was counted. Once it's noticed, production approvals end, and none is given or renewed until the helper is back. | Just the calls that succeed are counted, a sleep counts, and a silence is noticed at once, even during a loan's save. |
| 9. A restart ends every approval | One from before the start is never renewed or kept for an undo, and all are gone before a new one is given. | The status shows none of them, after a stop, a crash or a power cut. |
| 10. Two clients don't get spellings of one folder | A folder is refused exactly when its profile is unknown, or another client has it in any spelling. | Which paths count as spellings of one another. |
| 11. Approving a request gives what it showed | The approval is for that request's terminal and profile, and no other is given. A request ends with its terminal, or when its profile changes. | The list shows that terminal and that profile. |
| 12. A request never changes a loan | Requests make no difference to the decision, and opening, joining or denying one changes nothing else. | Just the three things above. |
| 13. An undo gives only what was revoked | An approval comes back only if the developer removed it, just as it was, before its end and once. Meanwhile it ends with its process or its profile's terms, and for production at a saved lock or a noticed silence. | A revoke with no room to be kept leaves no earlier one to undo. |
| 14. A revoked approval does nothing | What's kept for an undo makes no difference to a loan or to the status. | Each route revokes the approvals that you named. |
| 15. An empty revoke leaves the undo | Nothing. | The whole rule. |
| 16. No report makes a reply too large | No program of over 1,000 bytes is newly stored. | The longest status, requests and undo can be answered. |

It's also proved that the decisions don't refuse too much. If the screen is unlocked, the helper saw the process there and the folder has a profile, the decision is to lend, under the nearest approval, unless the credential or the approval is missing. An approval is refused only for one of its five reasons, and a loan that lacks one gets a request unless there are 100 others. `stet prove --list-claims` prints every claim.

The rules on what may be saved are checked again at each save, but data that's already stored isn't checked again. Take anything else in this file or in NOTES.md as only tested, including what happens in a race, a crash, a full disk or a full memory.

## Working on it

`stet test` runs the tests, and .ci/run runs the proofs, the tests and the scripts in full.

- src/state.stet has the stored data and its rules, by subject. src/lending.stet decides a loan, and src/loans.stet is its route.
- A route that goes by approvals or requests begins with the `Readings` of src/readings.stet.
- src/scene.tests has the helpers that the tests share. src/model.tests compares the service with a plain model, on generated histories of every route that writes.
- The scripts in test/ run the built program on the largest inputs, with a busy helper and with its memory full. They share test/broker.py.
