# Notes

## Open questions
- **What are the lead times?** The spec says that they're fixed, and gives none. They're 12 weeks for the provisional notice, 6 for the confirmed one and 2 for the final one.
- **When is the freeze?** It's taken to begin with the final notice's due day, at midnight. Days are counted in UK time (Europe/London).
- **Is a late booking a change?** It's taken to be one. A booking, or a move, into a week whose freeze has begun needs a sign-off, or a planner could get round the rule by booking afresh.
- **Who may sign off?** The spec says "a second planner", and also speaks of signer accounts. There's no separate role: any planner but the author may.
- **If nobody can tell whether the mail relay took a notice, should it be sent again?** The spec says that a notice is published once, so it isn't. It's marked `unconfirmed` for a planner to settle, so somebody has to watch for those.

## What must always hold
1. A date's railway week starts on the Saturday on or before it.
2. A notice is due exactly its lead time in weeks before the possession's week. It goes out on that day, and not before.
3. No notice is skipped: the provisional one goes first, then the confirmed one, then the final one.
4. No change after the freeze is saved without a sign-off by someone other than its author.
5. Every signed-off change is followed by one reissue.
6. Each version of a notice is published once, even if its job is retried.
