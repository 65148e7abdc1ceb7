# Notes

## Open questions
- **Should an amendment that only changes the line's name be able to end a clash?** It can, and can also take a possession out of a pending change's way, since it can't be told from a real move to another line. That's how a frozen possession gets a new name, so README.md says to sort out its clashes first.

## What must always hold
1. A date's railway week starts on the Saturday on or before it.
2. A notice is due exactly its lead time in weeks before the possession's week. It goes out on that day, and not before.
3. No notice is skipped: the provisional one is issued first, then the confirmed one, then the final one. The service never gives up on one by itself.
4. No change after the freeze is saved without a sign-off by someone other than its author.
5. Every signed-off change is followed by one reissue.
6. Each version of a notice is published once, even if its job is retried. It's never mailed twice unless a planner asks.
7. A notice that the relay turns down shows as refused, and never holds back a later one.
8. A change's plan can't be edited once it's proposed, nor a notice's words once it's issued, and neither is ever deleted.
9. A notice that's `sent` or `dismissed` stays so.
10. A notice is never mailed after it's been dismissed, and a possession's latest notice is never dismissed while it's waiting to go or refused.
11. There's always an enabled admin.
12. A booking or amendment whose time ran out while it waited is never saved.
13. No booking, amendment, sign-off or rename makes two possessions clash that didn't just before, even when requests race on different servers.
14. A change is only refused as a clash when it would make one, and the refusal saves and issues nothing.
15. A rename changes no mileage or time, and nothing in the plan of a possession on another line.
16. A rename's `renamed` has exactly the possessions whose name it changed.
17. A rename never ends a clash, nor takes a possession out of a pending change's way.
18. Once a possession has had a notice, every saved amendment is followed by one with its new plan. A rename doesn't count as an amendment.

## Other rules
- The lead times are 12 weeks for the provisional notice, 6 for the confirmed one and 2 for the final one.
- The freeze begins with the final notice's due day, at midnight. Days are counted in UK time (Europe/London).
- A booking, or a move, into a week whose freeze has begun needs a sign-off.
- Any planner but a change's author may sign it off. There's no separate role for signers.
- If nobody can tell whether the relay took a notice, it's `unconfirmed`, and waits for a planner to resend or dismiss it.
- A possession that runs into a second week gets its notices by the one that it starts in. The `week` filter lists it in both.
- Notices that are overdue, after a late booking or an outage, go out at once and in order. They keep their own due dates.
- Before the freeze, a cancellation or any amendment, however small, reissues the furthest notice so far, if there's been one. If a move makes a notice overdue, that goes instead. Nothing is reissued for an amendment that an earlier release saved.
- After a move to another week, each notice whose new due day is still to come goes out on that day, as a new version if it has gone before.
- A frozen possession stays frozen, however far it's put off. One that's canceled before its freeze never becomes frozen.
- If a signed-off change is what makes the final notice due, as with a late booking, one final notice serves as both that and the reissue.
- A possession has at most one pending change, and takes no other until that's decided. It makes no difference if its author is disabled.
- A pending booking or amendment lapses at its plan's `ends_at`, unless that had already come when it was proposed. A cancellation never lapses. A sign-off is refused as `not_pending` or `own_change` before it's refused as `lapsed`, and as `clash` last of all.
- A cancellation is final, and an amendment that changes nothing is refused.
- A possession may be in the past, though it then needs a sign-off.
- Two possessions clash if neither is canceled, they're on the same line, and both their mileages and their times overlap, even in the past. Mileages include both ends, and times don't include `ends_at`.
- A pending change holds no track, and its possession keeps its present track until the sign-off. A change that has lapsed still shows what's in its way.
- Possessions that were stored with a clash keep their notices. An amendment may keep such a clash, and even widen it, but once it has ended it can't be made again.
- A rename gives its `to`, as typed, to each possession on `from` that isn't canceled, hasn't ended and isn't already spelled so. Each moves on one revision, with the caller as author. Pending changes stay as they were proposed.
- A rename skips a possession that's frozen, has a change pending, or would make a new clash. Between two lines, it also skips one that's in a pending change's way, or that clashes with one that stays. Those are its `not_renamed`, and nothing is saved or proposed for them, even a frozen one.
- A possession that has ended is in none of a rename's lists, even if it clashes with one that's in `not_renamed`.
- A rename issues no notice of its own. One that's already overdue goes first, with the old name, as it does before any change.
- The `line` filter takes a name with no letter or digit, so that a stored one can be found. A name that's empty, all spaces, too long or has a control character is a bad value, as is any other filter of possessions that's empty.
- A possession or pending change that's already stored with no letter or digit in its line's name is shown, gets its notices, and can be decided or canceled. An amendment has to rename it.
- In an amendment, a name that's too long or has a control character is refused as `plan.line`, like the plan's other fields. One that only lacks a letter or a digit is refused as `line`.
- Mileages run from 0m 00ch to 9999m 79ch, with the lower one first, and times from 1970 to 9998.
- The step that a reply answers decides whether it's about the notice. A reply to `DATA` is. So is one to `RCPT`, even if its words blame the login or the sender's address.
- A notice can't be resent once a later one has been issued for its possession.
- A `queued` notice can be dismissed once a later one has been issued for its possession, and the next is then tried within a minute, unless an earlier one is still waiting. One that's `sending` can't be.
- While the relay turns away the connection or the login, all tries pause for a minute at a time, so that the account isn't locked. The notice after a dismissed one then takes its turn among the others.
- An admin may disable or enable any planner but themselves, even another admin. A restart enables nobody.
- Every planner can see and change every possession. An admin is a planner too.
