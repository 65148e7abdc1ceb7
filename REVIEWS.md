# Reviews

## 7 January 2027, after "Rename a line in one go"

**No bug found.** I ran the built service on Postgres, with a mail relay of my own, and tried:
- **Input:** times a microsecond apart, 1970 and 9998, either side of a summer Saturday's midnight, odd mileages, names of 200 characters or with invisible ones, bad JSON, and bad filters.
- **Callers:** no login, a planner on an admin's route, signing off one's own change, a reused idempotency key, and four resends of one notice at once.
- **Renames:** 2,000 possessions took under a second, or 2 to 3 if they were stored with clashes or their notices were falling due. Four renames at once on two copies, and a copy killed during one, never left a line half renamed.
- **Mail:** a relay that refuses, defers, stalls or hangs up. Ninety deferred notices didn't hold up other possessions', and all went later. While 4,000 notices went out, one copy was killed four times and the database's connections were cut. None was mailed twice or out of order. Nine ended `unconfirmed`, of which two hadn't gone.
- **The calendar,** on a simulated clock: a due day, a rename a minute before a summer freeze and another as it began, and a frozen possession put off for six months.

### For the owner to decide
These follow README.md and NOTES.md, but could hurt a user. I saw each one. The first four leave track double booked, with nothing in `GET /possessions?is_clashing=true`.

1. **A rename can hide a double booking that was showing.** A and B were stored with a clash on `Up Mn`, and A has a change pending. The rename gives `renamed` [B] and `not_renamed` [A], and neither shows a clash any more. Once A's change is withdrawn, a second rename still skips A, and doesn't say why. Should both stay behind if one has to?
2. **A rename can let through a sign-off that was refused as a clash.** A move of A to 16 June is pending on `Up Mn`, and B is then booked there for that night. The sign-off gives 409 `clash`. After the rename, B is on `Up Main`, the change's `clashes_with` is empty, and the sign-off gives 200. Should a rename skip a possession that's in a pending change's way?
3. **A rename's reply doesn't mention a pending booking on the old name.** With one pending for 14 January on `Up Mn`, `not_renamed` is empty, so the job looks finished. It's then signed off on `Up Mn`, and the same track and night can be booked and signed off on `Up Main` too. Should the reply list such changes?
4. **Names that look the same can be different lines.** `Up Main` was booked three times for the same track and night: as typed, with a no-break space, and with a zero-width space at the end. Pasting can bring in either. Should they be refused, or ignored when names are compared?
5. **An admin can sign off their own change.** `admin@example.com` invites `admin+2@example.com`, which many mail systems deliver to the same person, and signs off from that account. Is it enough that admins are trusted not to?
6. **A notice that didn't go waits until someone looks.** Any reply from 500 to 599 makes it `refused`, and a crash can leave it `unconfirmed` and unsent. Only the log and `GET /notices?status=…` show that. Should a planner be told?

### What's called proved
In a scratch copy, I made the scheduler drop every notice that falls due, and made no change ever lapse. `stet prove` still passed, though README.md listed both matters under "Proved". It now says which parts are only tested.
