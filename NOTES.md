# Notes

## Open questions
- **Should the notice after a dismissed one be tried within a minute even while the relay turns away the connection or the login?** All tries then pause for a minute at a time, so that the account isn't locked, and it takes its turn among the other waiting notices. The alternative is to drop that pause.
- **Should an amendment always call a bad name `line`?** It does if the name only lacks a letter or a digit. One that's too long, or has a control character, is refused first as `plan.line`, like the plan's other fields.

## What must always hold
1. A date's railway week starts on the Saturday on or before it.
2. A notice is due exactly its lead time in weeks before the possession's week. It goes out on that day, and not before.
3. No notice is skipped: the provisional one is issued first, then the confirmed one, then the final one. The service never gives up on one by itself.
4. No change after the freeze is saved without a sign-off by someone other than its author.
5. Every signed-off change is followed by one reissue.
6. Each version of a notice is published once, even if its job is retried. It's never mailed twice unless a planner asks.
7. A notice that the relay turns down shows as refused, and never holds back a later one.
8. A change's plan can't be edited once it's proposed, nor a notice's words once it's issued, and neither is ever deleted.
9. A notice that's `sent` or `dismissed` stays so.
10. A notice is never mailed after it's been dismissed, and a possession's latest notice is never dismissed while it's waiting to go.
11. There's always an enabled admin.
12. A booking or amendment whose time ran out while it waited is never saved.

## Other rules
- The lead times are 12 weeks for the provisional notice, 6 for the confirmed one and 2 for the final one.
- The freeze begins with the final notice's due day, at midnight. Days are counted in UK time (Europe/London).
- A booking, or a move, into a week whose freeze has begun needs a sign-off.
- Any planner but a change's author may sign it off. There's no separate role for signers.
- If nobody can tell whether the relay took a notice, it's `unconfirmed`, and waits for a planner to resend or dismiss it.
- A possession that runs into a second week belongs to the one that it starts in.
- Notices that are overdue, after a late booking or an outage, go out at once and in order. They keep their own due dates.
- Before the freeze, a change within the same week waits for the next notice. A cancellation or a move to another week reissues the furthest notice that has gone out, unless the move makes a notice overdue, which then goes instead.
- After a move to another week, each notice whose new due day is still to come goes out on that day, as a new version if it has gone before.
- A frozen possession stays frozen, however far it's put off. One that's canceled before its freeze never becomes frozen.
- If a signed-off change is what makes the final notice due, as with a late booking, one final notice serves as both that and the reissue.
- A possession has at most one pending change, and takes no other until that's decided. It makes no difference if its author is disabled.
- A pending booking or amendment lapses at its plan's `ends_at`, unless that had already come when it was proposed. A cancellation never lapses. A sign-off is refused as `not_pending` or `own_change` before it's refused as `lapsed`.
- A cancellation is final, and an amendment that changes nothing is refused.
- Possessions may overlap, and may be in the past, though a past one needs a sign-off.
- A possession or pending change that's already stored with no letter or digit in its line's name is shown, gets its notices, and can be decided or canceled. An amendment has to rename it.
- Mileages run from 0m 00ch to 9999m 79ch, with the lower one first, and times from 1970 to 9998.
- The step that a reply answers decides whether it's about the notice. A reply to `DATA` is. So is one to `RCPT`, even if its words blame the login or the sender's address.
- A notice can't be resent once a later one has been issued for its possession.
- A `queued` notice can be dismissed once a later one has been issued for its possession, and the next is then tried within a minute, unless an earlier one is still waiting. One that's `sending` can't be.
- An admin may disable or enable any planner but themselves, even another admin. A restart enables nobody.
- Every planner can see and change every possession. An admin is a planner too.
