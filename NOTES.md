# Notes

## What must always hold
1. A date's railway week starts on the Saturday on or before it.
2. A notice is due exactly its lead time in weeks before the possession's week. It goes out on that day, and not before.
3. No notice is skipped: the provisional one is issued first, then the confirmed one, then the final one. The service never gives up on one by itself.
4. No change after the freeze is saved without a sign-off by someone other than its author.
5. Every signed-off change is followed by one reissue. Once a possession has had a notice, every other saved amendment is followed by one with its new plan too. A rename doesn't count as an amendment.
6. Each version of a notice is published once, even if its job is retried. It's never mailed twice unless a planner asks.
7. A notice that the relay turns down shows as refused, and never holds back a later one.
8. A change's plan can't be edited once it's proposed, nor a notice's words once it's issued, and neither is ever deleted.
9. A notice that's `sent` or `dismissed` stays so, and none is mailed after it's been dismissed.
10. A possession's latest notice is never dismissed while it's waiting to go or refused.
11. There's always an enabled admin.
12. A booking or amendment whose time ran out while it waited is never saved.
13. No booking, amendment, sign-off or rename makes two possessions clash that didn't just before, even when requests race on different servers.
14. A change is only refused as a clash when it would make one, and the refusal saves and issues nothing.
15. A rename changes the name of exactly the possessions in its `renamed`. It changes no mileage or time, and nothing in the plan of a possession on another line.
16. A rename never ends a clash, nor takes a possession out of a pending change's way. An amendment that only changes the line's name is a move like any other, and may do either.

## Other rules
These are the ones that neither SPEC.md nor README.md gives.

**Plans and names**
- Mileages run from 0m 00ch to 9999m 79ch, with the lower one first, and times from 1970 to 9998. A possession may be in the past, though it then needs a sign-off.
- In an amendment, a name that's too long or has a control character is refused as `plan.line`, like the plan's other fields. One that only lacks a letter or a digit is refused as `line`.
- A possession or pending change that's already stored with no letter or digit in its line's name is shown, gets its notices, and can be decided or canceled. An amendment has to give it another name.
- The `line` filter and a rename's `from` take such a name, but not one that's empty, all spaces, too long or has a control character.

**Changes**
- Every planner can see and change every possession, and sign off anyone else's change. An admin is a planner too.
- An amendment that changes nothing is refused.
- It makes no difference to a pending change if its author is disabled.
- A sign-off is refused as `not_pending` or `own_change` before it's refused as `lapsed`, and as `clash` last of all. A change that has lapsed still shows what's in its way, but one that isn't pending shows nothing.
- A possession that's canceled before its freeze never becomes frozen.
- A possession that has ended is in none of a rename's lists, even if it clashes with one that's in `not_renamed`.

**Notices**
- An overdue notice keeps its own due date. It goes before any change to its possession, even a rename, and shows the plan as it was.
- A notice counts as issued even if the relay refused it, so a change still reissues it.
- After a move to another week, each notice whose new due day is still to come goes out on that day, as a new version if it has gone before.
- If a signed-off change is what makes the final notice due, as with a late booking, one final notice serves as both that and the reissue.
- The step that the relay's reply answers decides whether it's about the notice. A reply to `DATA` is. So is one to `RCPT`, even if its words blame the login or the sender's address.
- While the relay turns away the connection or the login, all tries pause for a minute at a time, so that the account isn't locked.
