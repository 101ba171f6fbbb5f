# Notes

## Rules that must always hold
1. A circle of accounts that recover only one another never counts as access, and a recovery that needs two things is possible only when both are available.
2. `rehearse` calls an account safe exactly when the people who stay could get into it. `risks` lists an account under a member exactly when it's safe, but wouldn't be without them. Neither changes anything.
3. No checklist step leaves an account that we could reach without a way in. If we follow the checklist to its end, the graduates are gone and we can still reach all that we could before.
4. No graduate comes off an account that has a way in until its successor has confirmed it. While it's vital, that takes its deputy too, who is a different staying member.
5. Nobody can confirm for a successor or a deputy. While the tokens stay the same, no commands let one token confirm both roles of an account.
6. A confirmation doesn't outlast its handover, and no account relies on someone who has left.
7. A vital account stays, and stays vital, until `forget vital` takes its mark back.
8. The checklist chooses by the rule in README.md, in whatever order the members and holders were entered. It never replaces someone who has been chosen, even if the tokens change.
9. The checklist names everyone who needs a token to finish it. While anyone is graduating, it warns of a vital account exactly when following it would leave that account resting on one member.
10. No command moves a member off their token, so their `farewell` stops it, and no command then makes it work again.
11. The server never starts with a token that has no way to sign in, unless its owner has had their `farewell`.
12. A rename changes a name everywhere, and nothing else. It never merges two members or two accounts, or changes an account's fate, and a handover goes on from where it was.
13. What the server has answered with `ok` survives a crash, and a club that an earlier build saved loads as it was.

## Other rules
**Connections**
- There's one club to a server.
- `login` takes the rest of its line as the token, less any ASCII whitespace at either end, so a token may have spaces inside it. That line has at most 17 KiB, which has room for the longest token that `TOKENS` allows. Any other line has at most 64 KiB.
- If the server refuses a token's name, it doesn't say which, since that may be a token that was put in the name's place. A no-break space at a name's end is just dropped.
- The connection closes if its first line isn't a valid `login`, after a minute's silence before signing in and an hour's after, or if a line is too long or takes over 30 s to arrive. On SIGTERM, whoever is idle is told, and the server exits with code 0.
- A command whose connection was cut before its reply may still take effect a moment later. `show` has only what's been saved.
- Repeating a description or a step changes nothing more, but a repeated `rename` is refused. A name that's repeated in a list counts once.
- `show`, `rehearse`, `risks` and `checklist` take a few seconds at most on the largest club. They wait for enough memory, and close the connection if there isn't enough. Other commands don't wait, so the club can still be corrected.

**Names**
- A member and an account can't share a name. Names are put in order byte by byte, as the console prints them.
- A `member` line that names a graduate who still has a token is refused for that before any fault but a name that can't be parsed. If there are several, the error gives the first by name.
- A saved name that has an invisible character isn't new until it has been forgotten, even after its `farewell`. So `member` and `account` accept it again, and a token can have it. `rename` accepts one only as the old name.
- `rename` gives the first of these refusals that applies: the line's form, a name that can't be parsed, an old name that's unknown or has had its `farewell`, a new name that isn't free, even if it's the old one, an invisible character in the new name, and a member whose old name has a token.
- `rename` works in a full club, and a member who takes a graduate's name frees a place among the 500.
- A renamed holder keeps their place among an account's holders. From then on it's the new name that's put in order, as among a recovery's needs, or that breaks a tie.

**Reports**
- Members pool what they have, so a recovery works even if its needs are held by different people.
- A `CIRCLE` line names lost accounts that each have a recovery which leads back to them through the others. It says that recovering them takes one of them only if all their recoveries do, and otherwise that no other works.
- In `risks`, lists of the same length go by name. Its last line counts each listed account once, out of all the accounts, and leaves out `Lost anyway`, which includes those that have no way in even now.

**Handovers**
- When the checklist counts a member's accounts, it takes those that they hold or have a role for, each once, including those given to them earlier in the same checklist.
- If just one member is staying, the checklist's refusal names the first account by name that needs both roles. The other accounts can still be handed over, by choosing with `successor`.
- Steps may be taken in any order that's safe. Their count has no comma, as in `ok 1098 steps left`.
- An account needs its confirmations even if the others could regain it, or its successor or deputy was described as a holder. Confirming makes them one.
- If an account is marked as vital in mid-handover, its successor's confirmation stands, but any graduates still on it wait for a deputy.
- A deputy may confirm before the successor, and even before there is one. `remove` names the successor until they've confirmed, and then the deputy.
- When one role ends, the other stays as it was, so a deputy is never promoted. Whoever loses a role keeps what they hold.
- `remove` also drops each of the account's recoveries that names the graduate.

**Corrections**
- `forget` takes a line's names in order, so an account has to come before any that it relies on.
- `forget` refuses a member or an account that another account relies on, and an account that relies on a graduate. For each account, those refusals come before the one for a vital mark.
- To forget a graduating member, or a holding or a recovery of theirs, first unmark them with `forget graduating`.
- `forget vital` ends the deputy's role, and is refused if the account isn't marked.
- `forget member` accepts a member who has a token. That token goes on working, as a non-member's does.
