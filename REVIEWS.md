# Reviews

## 2027-01-09, at 6cb3caf
**No bug found.** All of this was tried on the built server, over TCP:
- 300 random sessions, about 49,000 commands, against a separate model of what's accepted, `show`, `rehearse` and `risks`. They had circles, vital accounts, corrections and renames, and a fifth had a kill halfway. Each of the 277 last checklists that wasn't refused was followed as printed, and lost nothing.
- Names that are command words, are at the 64-byte edge or aren't UTF-8, and 18,000 with case or accents. Each name that the server printed could be typed back. Also a line that's too long, one cut off before its newline, and 17 odd values of `TOKENS`.
- The largest club, with 64-byte names, a chain of 200 recoveries and every account vital. No command that was timed took over 0.5 s, and a restart took 6 s. The server peaked at 110 MB, and took 4.1 GB of disk, about as README.md says.
- Eight callers renaming at once while the server was killed, a second server on the same data, and data that was linked, replaced while in use, cut short, altered or missing. No `ok` was lost: the server had all the data, or refused to write or to start.

### Gaps for the owner to decide
README.md or NOTES.md allows each of these, but each could hurt a club. They're worst first. Unless it says otherwise, each begins with tokens for `ana`, `ben`, `cleo`, `dev` and `op`, and `member ana ben cleo dev`, `account bank`, `holds ana bank`, `vital bank`, `graduating ana`, `checklist`.

1. **One person can make both confirmations of a vital account.** Cleo types `confirm bank`, `rename cleo to x`, `rename ben to cleo`, `confirm bank` and `remove ana from bank`, and each gets `ok`. Ben never got in, yet `risks` says `0 of 1 account would rest on one member`. Should a rename end a confirmation, or be refused between two names that have tokens?
2. **A graduate who was renamed keeps a working token.** After `rename ana to anna`, the handover and `farewell anna`, Ana's token still works. With it, `rename ben to ana` makes her a holder of the bank. Neither reply warns of this, and it can come of honestly mending a name. Should `rename` warn, or refuse, when the old name has a token?
3. **Anyone with a token can lock the others out.** Ana types `member op`, `graduating op dev`, `farewell op` and `farewell dev`. Both are then refused even `show`. It works on anyone whom no account relies on. Undoing it, even after a slip, takes two restarts and a token that still works. Should a `farewell` be easier to take back, or harder to give?
4. **A correction gets around the wait, and anyone can type one.** `forget graduating ana`, `forget holds ana bank`, `graduating ana`, `farewell ana` lets Ana go with no confirmation, after one warning. `forget vital bank` drops the deputy with no warning. And if bank's only way in is `recover bank with ana + codes`, then `forget holds ben codes` lets `remove ana from bank` through, and `holds ben codes` doesn't bring that recovery back. Should corrections be limited in mid-handover?
5. **A vital account can be handed to one person through its mailbox.** With `holds ana mail` and `recover bank with mail` in place of `holds ana bank`, the checklist has just Ben confirm the mailbox, and never mentions the bank. Only `risks` shows that it rests on him. Should a mark extend to what recovers the account?
6. **An old token that's put back acts for a namesake.** After Ana's `farewell`, restart without her token, type `member ana`, and restart with it. She can then be a successor and confirm. Should the server remember the tokens that it has stopped?
7. **Lookalike names are accepted.** `ben` with U+034F or U+FE0F after it, or with a Cyrillic `е`, is a second member who looks like Ben in `show`. U+3164 alone is a member with a blank name. Should more than four characters be refused?
