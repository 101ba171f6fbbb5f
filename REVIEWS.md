# Reviews

## 2027-01-09, at 6cb3caf
**No bug found.** All of this was tried on the built server, over TCP:
- 300 random sessions, about 49,000 commands, against a separate model of what's accepted, `show`, `rehearse` and `risks`. They had circles, vital accounts, corrections and renames, and a fifth had a kill halfway. Each of the 277 last checklists that wasn't refused was followed as printed, and lost nothing.
- Names that are command words, are at the 64-byte edge or aren't UTF-8, and 18,000 with case or accents. Each name that the server printed could be typed back. Also a line that's too long, one cut off before its newline, and 17 odd values of `TOKENS`.
- The largest club, with 64-byte names, a chain of 200 recoveries and every account vital. No command that was timed took over 0.5 s, and a restart took 6 s. The server peaked at 110 MB, and took 4.1 GB of disk, about as README.md says.
- Eight callers renaming at once while the server was killed, a second server on the same data, and data that was linked, replaced while in use, cut short, altered or missing. No `ok` was lost: the server had all the data, or refused to write or to start.

### Gaps for the owner to decide
README.md or NOTES.md allows each of these, but each could hurt a club. They're worst first. Unless it says otherwise, each begins with tokens for `ana`, `ben`, `cleo`, `dev` and `op`, and `member ana ben cleo dev`, `account bank`, `holds ana bank`, `vital bank`, `graduating ana`, `checklist`.

1. **One person can make both confirmations of a vital account.** Cleo types `confirm bank`, `rename cleo to x`, `rename ben to cleo`, `confirm bank` and `remove ana from bank`, and each gets `ok`. Ben never got in, yet `risks` says `0 of 1 account would rest on one member`. Should a rename end a confirmation, or be refused between two names that have tokens?
2. **A graduate who was renamed keeps a working token.** After `rename ana to anna`, the handover and `farewell anna`, Ana's token still works. With it, `rename ben to ana` makes her a holder of the bank. Neither reply warns of this, and it can come of honestly mending a name. Should `rename` warn, or refuse, when the old name has a token?
3. **Anyone with a token can lock the others out.** Ana types `member op`, `graduating op dev`, `farewell op` and `farewell dev`. Both are then refused even `show`. It works on anyone whom no account relies on. Undoing it, even after a slip, takes two restarts and a token that still works. Should a `farewell` be easier to take back, or harder to give?
4. **A correction gets around the wait, and anyone can type one.** `forget graduating ana`, `forget holds ana bank`, `graduating ana`, `farewell ana` lets Ana go with no confirmation, after one warning. `forget vital bank` drops the deputy with no warning. And if bank's only way in is `recover bank with ana + codes`, then `forget holds ben codes` lets `remove ana from bank` through, and `holds ben codes` doesn't bring that recovery back. Should corrections be limited in mid-handover?
5. **A vital account can be handed to one person through its mailbox.** With `holds ana mail` and `recover bank with mail` in place of `holds ana bank`, the checklist has just Ben confirm the mailbox, and never mentions the bank. Only `risks` shows that it rests on him. Should a mark extend to what recovers the account?
6. **An old token that's put back acts for a namesake.** After Ana's `farewell`, restart without her token, type `member ana`, and restart with it. She can then be a successor and confirm. Should the server remember the tokens that it has stopped?
7. **Lookalike names are accepted.** `ben` with U+034F or U+FE0F after it, or with a Cyrillic `е`, is a second member who looks like Ben in `show`. U+3164 alone is a member with a blank name. Should more than four characters be refused?

## 2027-01-09, at c7a8174
**No bug found.** This review looked where the one above didn't. All of it was tried on the built server, over TCP:
- 400 random sessions, with 1,767 kills after which the tokens were drawn again, against a separate model of what the checklist chooses and says. That checked about 3,900 choices of a successor or a deputy, and the order and notices of 12,600 checklists. It also checked why each account is lost, the `CIRCLE` lines and `forget`'s warnings.
- 224 upgrades of random clubs that the builds at c93016c, beae570 and dbc44b7 had saved, and going back to beae570. Each club kept its lines, its fates and its steps. Once a mark had been saved, the old build refused to start and left the data whole.
- Writes that failed in mid-session, under a limit on file size. Each got `that wasn't saved`, `show`, `rehearse` and `risks` went on, and the server saved again once the limit was lifted.
- The time limits on a real clock (30 s, a minute and an hour), a `farewell` racing the graduate's own commands, SIGTERM during a paste, and pasting 20,000 lines of `show` into an empty club. Also CRLF, an HTTP request, 300 wrong tokens and 900 silent strangers, and renaming to and from 27,000 odd Unicode names.
- The largest club in 256 MB, with ten callers at once and twelve more who never read. All ten were answered within 8 s, and the 4.2 GB on disk fell to 9 MB within a minute. Corrections that name hundreds of members took 0.5 s at most. In 32 or 64 MB, well under what README.md asks for, a change to all 200 accounts sometimes had its connection reset with no reply, and the club could still be corrected.

### More gaps for the owner to decide
The seven above are still open. README.md and NOTES.md rule out none of these, which are worst first. Each begins with an empty club.

8. **One slip erases an account, with no warning or undo.** After `member ben`, `account bank`, `holds ben bank` and `vital bank`, typing `forget account bank` in place of `forget vital bank` gets just `ok forgotten`. Its holders, recoveries and mark are gone, so no later rehearsal or checklist mentions it. Should `forget account` be refused while an account is held or vital, or print what it took away?
9. **Graduates fill the club, and nothing lists them.** After `member ben` and the `farewell` of 499 others, `show` ends `ok 1 member, 0 accounts`, and `member new` gets `error there's room for only 500 members`. Freeing a place takes a graduate's exact name, which no report gives. Should `show` list graduates, or the error explain?
10. **One vital account can withhold the whole checklist.** After `member ana ben`, `account bank wiki`, `holds ana bank wiki`, `vital bank` and `graduating ana`, `checklist` gives only `error bank is vital, so it needs two members who are staying`. A club that's down to one member gets no steps for the wiki either, unless it takes the mark back. Should the other steps be listed, with a notice?
11. **A member whose name has a colon can't get a token in the way that README.md shows.** `member dr:who` is accepted, and they can be a successor. With `TOKENS=dr:who:SECRET` the server starts, but `login SECRET` gets `error that isn't anyone's token`. `TOKENS='{"SECRET":"dr:who"}'` works, and README.md doesn't mention it. Should it, or should such a name be refused?
