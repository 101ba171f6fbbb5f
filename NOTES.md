# Notes

## Open questions
- **Who may use the console?** The spec doesn't say, but a confirmation means nothing unless it comes from the successor. So each person signs in with a token that the operator gives them. Everyone who signs in is a maintainer, and the server keeps one club.
- **What if a description was wrong?** A correction is accepted even when it leaves an account with no way in, since the club needs to know that. It isn't a checklist step. It can't take a graduating member off an account.

## Rules that must always hold
1. A circle of accounts that recover only one another never counts as access.
2. A recovery that needs two things is possible only when both are available.
3. A rehearsal calls an account safe exactly when the people who stay could get into it, and it changes nothing.
4. No checklist step leaves an account that we could reach without a way in.
5. A graduating holder isn't taken off an account until its successor has confirmed access, and nobody can confirm for the successor.
6. If we follow the checklist to its end, the graduates are gone and we can still reach all that we could before.
7. What the server has answered with `ok` survives a crash.
