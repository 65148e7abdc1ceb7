# Reviews

## 7 January 2027, after "Rename a line in one go"

**No bug found.** I ran the built service on Postgres, with a mail relay of my own, and tried:
- **Input:** times a microsecond apart, 1970 and 9998, either side of a summer Saturday's midnight, odd mileages, names of 200 characters or with invisible ones, bad JSON, and bad filters.
- **Callers:** no login, a planner on an admin's route, signing off one's own change, a reused idempotency key, and four resends of one notice at once.
- **Renames:** 2,000 possessions took under a second, or 2 to 3 if they were stored with clashes or their notices were falling due. Four renames at once on two copies, and a copy killed during one, never left a line half renamed.
- **Mail:** a relay that refuses, defers, stalls or hangs up. Ninety deferred notices didn't hold up other possessions', and all went later. While 4,000 notices went out, one copy was killed four times and the database's connections were cut. None was mailed twice or out of order. Nine ended `unconfirmed`, of which two hadn't gone.
- **The calendar,** on a simulated clock: a due day, a rename a minute before a summer freeze and another as it began, and a frozen possession put off for six months.

### For the owner to decide
These follow README.md and NOTES.md, but could hurt a user. I saw each one. The first four leave track double booked, with nothing in `GET /possessions?is_clashing=true`.

*The ticket "Five faults" has since fixed 1, 2 and 3.*

1. **A rename can hide a double booking that was showing.** A and B were stored with a clash on `Up Mn`, and A has a change pending. The rename gives `renamed` [B] and `not_renamed` [A], and neither shows a clash any more. Once A's change is withdrawn, a second rename still skips A, and doesn't say why. Should both stay behind if one has to?
2. **A rename can let through a sign-off that was refused as a clash.** A move of A to 16 June is pending on `Up Mn`, and B is then booked there for that night. The sign-off gives 409 `clash`. After the rename, B is on `Up Main`, the change's `clashes_with` is empty, and the sign-off gives 200. Should a rename skip a possession that's in a pending change's way?
3. **A rename's reply doesn't mention a pending booking on the old name.** With one pending for 14 January on `Up Mn`, `not_renamed` is empty, so the job looks finished. It's then signed off on `Up Mn`, and the same track and night can be booked and signed off on `Up Main` too. Should the reply list such changes?
4. **Names that look the same can be different lines.** `Up Main` was booked three times for the same track and night: as typed, with a no-break space, and with a zero-width space at the end. Pasting can bring in either. Should they be refused, or ignored when names are compared?
5. **An admin can sign off their own change.** `admin@example.com` invites `admin+2@example.com`, which many mail systems deliver to the same person, and signs off from that account. Is it enough that admins are trusted not to?
6. **A notice that didn't go waits until someone looks.** Any reply from 500 to 599 makes it `refused`, and a crash can leave it `unconfirmed` and unsent. Only the log and `GET /notices?status=…` show that. Should a planner be told?

### What's called proved
In a scratch copy, I made the scheduler drop every notice that falls due, and made no change ever lapse. `stet prove` still passed, though README.md listed both matters under "Proved". It now says which parts are only tested.

## 7 January 2027, a second look

**No bug found.** I ran the built service on Postgres 15, with a mail relay of my own, and tried what the review above didn't:
- **Upgrades:** two earlier releases, built from the history, each kept booking and canceling while this one migrated its database. No request failed, their clashes were found, and they could restart but make no new one. The data also came through `pg_dump` and `pg_restore`.
- **Accounts:** codes and idempotency keys across a disabling, one planner's key used by another, other spellings of an address or of an admin's own id, and a handover with a bad password.
- **The mail itself:** names that look like mail encodings, or have long runs of spaces, arrived as they were issued. Replies that were garbled, very long or had odd codes left the right status. Thirty notices that got 421 or 530, or a hang-up, didn't delay another possession's.
- **Everything at once:** for a minute, ten callers booked, amended, canceled, signed off, rejected and renamed on two copies. No clash was saved, each of 589 sign-offs had one reissue, and 2,870 notices were mailed once each, in order.
- **Sizes and dates:** renaming 20,000 took 9 seconds, and 2,000 with clashes on a line of 20,000 took 3. Weeks agreed with Python's time zone data at 294 times around the clock changes, up to 9998. I also tried bad paging, and on a simulated clock a six-month outage and a step back across the freeze.

### For the owner to decide
None of these breaks SPEC.md, README.md or NOTES.md, but each could hurt a user. I saw each one, and the worst come first.

*The ticket "Five faults" has since fixed 1 and 2.*

1. **One planner can stop a signed-off change from ever reaching readers.** Ann's cancellation is signed off, and the relay refuses its reissue with `550 5.4.5 Daily sending quota exceeded`. Ann dismisses that notice, which gives 204. It leaves the `refused` list, and both resending it and canceling again give 409, so readers' last word is that the line closes. Should dismissing a possession's latest notice be refused when it's known not to have gone?
2. **Readers can have the wrong line and night for four weeks.** On 9 January a confirmed notice says `Up Main` on Friday 26 February. That day it's amended to `Down Goods` on Saturday 20 February, which is the same railway week. Nothing is mailed until the final notice on 6 February, though a move of one day into the next week is reissued at once. Should a new line or day be reissued too?
3. **Nobody is told that a change is waiting for a sign-off.** On 10 January Ann proposes putting off a frozen possession from 27 January to June. No mail goes, and `GET /possessions/:id` shows no sign of it. The night passes with the old final notice in force, and a sign-off on 1 February still moves it. Should planners be mailed, or the possession show its pending change?
4. **After a restore, a possession's number can be published for other work.** Readers got "Possession 3: provisional notice, version 1 (Up Main)". After a backup from before that booking was restored, the next booking was mailed as "Possession 3: provisional notice, version 1 (Down Goods)", which says that it replaces every earlier notice. Should README.md say how to restore, and to move the ids on?
5. **Taking back a stolen admin account needs a list that isn't kept.** README.md says to disable any account that it invited. But `GET /planners` doesn't say who invited each, and the log's line for an invitation names only the caller. With the admin disabled, an account that it had invited could still cancel a possession. Should the inviter be recorded?
6. **A slow relay gets no mail at all.** With one that takes 25 seconds to greet, or to answer a recipient, every try failed for the seven minutes that I watched, and the notice stayed `queued`. The log does say so. The service waits 20 seconds, where SMTP advises five minutes. Should it wait longer, or README.md give the limit?
7. **A misspelled filter is ignored.** `GET /possessions?is_cancelled=false`, as it's spelled in Britain, gives 200 and lists canceled possessions too. A misspelled field in a booking gives 400. Should a filter's name be checked as well?
