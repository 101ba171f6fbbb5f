# Notes

## Rules that must always hold
1. A circle of accounts that recover only one another never counts as access.
2. A recovery that needs two things is possible only when both are available.
3. A rehearsal calls an account safe exactly when the people who stay could get into it, and it changes nothing.
4. No checklist step leaves an account that we could reach without a way in.
5. A graduating holder isn't taken off an account until its successor has confirmed access, and nobody can confirm for the successor or the deputy.
6. If we follow the checklist to its end, the graduates are gone and we can still reach all that we could before.
7. What the server has answered with `ok` survives a crash.
8. Each successor or deputy that the checklist chooses is the one that the rule below gives, in whatever order the members and holders were entered.
9. The checklist never replaces a successor or a deputy who has been chosen, even if the tokens change.
10. A confirmation doesn't outlast its handover, and no account relies on someone who has left.
11. The server never starts with a token that has no way to sign in, unless its owner has had their `farewell`.
12. After a `farewell`, no command makes that person's token work again.
13. The checklist names everyone who needs a token to finish it.
14. A club that an earlier build saved loads as it was, with its names, marks, roles and confirmations.
15. While an account is vital and has a way in, no graduate comes off it until two different staying members have each confirmed it themselves.
16. `risks` lists an account under a member exactly when a plain `rehearse` calls it safe, and rehearsing without that member loses it. It changes nothing.
17. A club with no vital accounts, even one that an earlier build saved, is handed over with successors alone.
18. A rename changes no account's fate: `rehearse` and `risks` find what they found before, under the new name.
19. After a rename, `show` has the old name nowhere, and has as many lines as before.
20. A rename never merges two members or two accounts, and a handover goes on from where it was.
21. While the tokens stay the same, no commands let one token confirm both roles of an account, or move a member off their token, so their `farewell` always stops it.
22. While anyone is graduating, the checklist warns of a vital account exactly when following it would leave that account resting on one member.
23. A vital account stays, and stays vital, until `forget vital` takes its mark back.

## Other rules
- There's one club to a server, and each person signs in with their own token.
- `login` takes the rest of its line as the token, less any ASCII whitespace at either end. The line has at most 17 KiB, which has room for the longest token that `TOKENS` allows.
- If the server refuses a token's name, it doesn't say which, since that may be a token that was put in the name's place. A name is judged as a member's is, so a no-break space at its end is just dropped.
- Members pool what they have, so a recovery works even if its needs are held by different people.
- Anyone with a token may use the console, member or not, until their `farewell`. A token's name is matched to the member with that name, ignoring case, so a successor or a deputy needs a token to confirm.
- A `CIRCLE` line names lost accounts that each have a recovery which leads back to them through the others. It says that recovering them takes one of them only if all their recoveries do, and otherwise that no other works.
- For each empty role, `checklist` leaves out whoever has the account's other role. It then prefers a member who holds the account already, then one who has a token, then whoever has the fewest accounts, then the first by name. It chooses an account's deputy straight after its successor. A member's accounts are those that they hold or are the successor or the deputy for, each counted once, including those given to them earlier in the same checklist. Names are compared byte by byte, as the console prints them.
- `successor` and `deputy` accept a member who has no token. `deputy` is refused wherever `successor` would be, and if the account isn't vital. Neither accepts the member who has the other role, so the two can't swap in one command.
- `checklist` is refused if an account needs a successor and nobody is staying, whether or not it's vital. If just one member is staying and an account needs both roles, it's refused and names the first such account by name.
- The checklist lists all confirmations, then removals, then farewells, with each account after those that can recover it, circles aside. A circle's accounts come in an order in which they can be opened. A deputy's step comes just after the successor's. Steps may be taken in any order that's safe. Their count has no comma, as in `ok 1098 steps left`.
- A reachable account that relies on a graduate, as a holder or in a recovery, needs a confirmed successor, even if the others could regain it. If it's vital, it needs a confirmed deputy too, even if it was marked in mid-handover.
- A deputy may confirm before the successor, and even before there is one. `remove` names the successor until they've confirmed, and then the deputy.
- A successor or a deputy has to confirm even if they were described as a holder. Confirming makes them a holder.
- A confirmation ends when whoever made it is replaced, is marked as graduating or is forgotten as a holder, and when the account no longer relies on a graduate. A deputy's role and confirmation also end with `forget vital`, and they keep what they hold.
- When one role ends or is replaced, the other stays as it was. So a deputy is never promoted to successor.
- `forget vital` is refused if the account isn't marked.
- `Lost anyway` includes the accounts that have no way in even now. The last line of `risks` counts out of all the accounts, and says `of 1 account` if there's just one, as `rehearse` does.
- `risks` and `checklist` take a few seconds at most on the largest club.
- `remove` also drops each of the account's recoveries that names the graduate. An account that has no way in needs no confirmation for that.
- `forget member` accepts a member who has a token. That token goes on working, as a non-member's does.
- To forget a graduate and free their place among the 500, take their token off the server and bring them back with `member` first.
- If a `member` line names several graduates who still have tokens, its error gives the first by name. That comes before any other fault but a name that can't be parsed.
- A correction is accepted, with its warning, even if it leaves an account with no way in. It isn't a checklist step. To correct a graduate's holding, first unmark them with `forget graduating`.
- `forget` refuses a member or an account that another account relies on, and an account that relies on a graduate. For each account in turn, those refusals come before the one for a vital mark.
- `rename` gives the first of these refusals that applies: the line's form, a name that can't be parsed, an old name that's unknown, a new name that's taken, even by the one being renamed, an invisible character in the new name, and a member whose old name has a token. It works in a full club.
- Someone who has had their `farewell` can't be renamed, and the error is `ana has graduated`. A member may be renamed to their name once it has no token, as with `member`, and an account never may. A member who takes it frees the graduate's place among the 500.
- A renamed holder keeps their place among an account's holders, and a recovery's needs are put in order again. A successor or a deputy who has been chosen stays, even if the new name would have lost the tie.
- A command whose connection was cut before its reply may still take effect a moment later. `show` has only what's been saved.
- A name that's repeated in a list counts once.
- A refused command changes nothing. Repeating a description or a step changes nothing more, and a repeated `rename` is refused.
- Names ignore case, have at most 64 bytes of UTF-8, and hold no space, `+`, comma or control character. A member and an account can't share one.
- A saved name that has an invisible character isn't new until it has been forgotten, even after its `farewell`. So `member` and `account` accept it again, and a token can have such a name. `rename` accepts one only as the old name, which is then forgotten.
- There's room for 500 members, counting those who have graduated, 200 accounts, 10 recoveries of an account and 8 needs in a recovery. A line has at most 64 KiB.
- `show`, `rehearse`, `risks` and `checklist` wait for enough memory for the club as it is, and close the connection if there isn't enough. Other commands don't wait, so the club can still be corrected.
- The connection closes if its first line isn't a valid `login`, after a minute's silence before signing in and an hour's after, or if a line is too long or takes over 30 s to arrive.
