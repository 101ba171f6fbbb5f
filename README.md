# Club Keys Before Graduation

When members of a student club graduate, they can take the only way into its accounts with them. This server finds which accounts would be lost, and guides their handover in a safe order. You describe who holds each account and how it can be recovered, in a console that you reach over TCP. You give it names only, and never a password or a code.

## A handover
Ana is graduating, and Ben and Cleo are staying. Ana builds the server, makes a random token for each of them, and starts it:

    stet build
    export TOKENS="ana:$(openssl rand -hex 16),ben:$(openssl rand -hex 16),cleo:$(openssl rand -hex 16)"
    echo "$TOKENS"
    tmp/main --listen 127.0.0.1:7000 --data data

The club is saved in `data`. The tokens aren't, so Ana keeps that setting for the next start, and gives Ben and Cleo the 32 characters after their names. Each of the three connects from a terminal of their own with `nc 127.0.0.1 7000`, and types `login`, a space and their token.

Below, `ana>` shows who types the rest of the line. A reply ends with its only unindented line, which begins with `ok` or `error`.

**Ana describes the club.** Its website depends on a domain, whose password reset goes to a mailbox on that same domain. She marks the bank account as vital, so that two people will have to take it over.

    ana> member ana ben cleo
    ok noted
    ana> account website domain mailbox bank chat
    ok noted
    ana> holds ana domain mailbox bank
    ok noted
    ana> holds cleo chat
    ok noted
    ana> recover website with domain
    ok noted
    ana> recover domain with mailbox
    ok noted
    ana> recover mailbox with domain
    ok noted
    ana> vital bank
    ok noted
    ana> graduating ana
    ok noted

**She rehearses her graduation,** which changes nothing. The domain and the mailbox recover only each other, so both would be lost.

    ana> rehearse
      Without ana:
      LOST    bank: held only by ana, and it has no recovery
      LOST    domain: held only by ana, and recovery lacks mailbox
      LOST    mailbox: held only by ana, and recovery lacks domain
      LOST    website: nobody holds it, and recovery lacks domain
      CIRCLE  domain, mailbox: recovering any of these takes another of them
      kept    chat: held by cleo
    ok 4 of 5 accounts would have no way in

**She asks for the checklist.** It chooses a *successor* for each account that relies on her, and for the vital one a *deputy* as well. She can't come off an account until they have confirmed it.

    ana> checklist
      1. ben gets into bank (ask ana), then types: confirm bank
      2. cleo gets into bank (ask ana), then types: confirm bank
      3. ben gets into domain (ask ana), then types: confirm domain
      4. ben gets into mailbox (ask ana), then types: confirm mailbox
      5. Once ben and cleo have confirmed, take ana off bank, then type: remove ana from bank
      6. Once ben has confirmed, take ana off domain, then type: remove ana from domain
      7. Once ben has confirmed, take ana off mailbox, then type: remove ana from mailbox
      8. Once nothing relies on ana, type: farewell ana
    ok 8 steps left
    ana> remove ana from bank
    error ben has to confirm bank first

**Ben and Cleo get into the real accounts,** and each says so on their own connection. If a password was shared, the successor should be the one to change it.

    ben> confirm bank
    ok ben has confirmed access to bank
    cleo> confirm bank
    ok cleo has confirmed access to bank
    ben> confirm domain
    ok ben has confirmed access to domain
    ben> confirm mailbox
    ok ben has confirmed access to mailbox

**Ana comes off each account, and leaves.** Her token then stops working.

    ana> remove ana from bank
    ok bank no longer relies on ana
    ana> remove ana from domain
    ok domain no longer relies on ana
    ana> remove ana from mailbox
    ok mailbox no longer relies on ana
    ana> farewell ana
    ok ana has graduated

**Ben looks ahead.** A finished handover can still leave an account with one person, so he asks what the club would lose without each member who is staying. The longest lists come first.

    ben> risks
      Without ben: domain, mailbox, website
      Without cleo: chat
    ok 4 of 5 accounts would rest on one member

A checklist may also carry two warnings. Just before step 1, it names anyone who has to confirm but has no token, so give them one or choose someone else. Just after the last step, it names any vital account that would still rest on one member, so give that another holder, or mark the accounts that recover it as vital.

## Commands
| Command | Meaning |
|-|-|
| `member NAME...` | These people are in the club. |
| `account NAME...` | The club has these accounts or credentials, such as a security key or backup codes. |
| `holds MEMBER ACCOUNT...` | This member can get into these alone. |
| `recover ACCOUNT with NAME + NAME...` | These, all together, can recover it. Use a line for each alternative. Name a member for what can't be handed on, such as their phone. |
| `vital ACCOUNT...` | Two people have to take each of these over. |
| `graduating MEMBER...` | These members will be leaving. |
| `forget LINE` | Take back a line of any kind above, as in `forget holds ben domain`. |
| `rename OLD to NEW` | Correct a member's or an account's name everywhere, even in mid-handover. |
| `show` | List all that has been described. |
| `rehearse [MEMBER...]` | See what's lost without the graduates, and without these too. |
| `risks` | See what would rest on one member, without the graduates. |
| `checklist` | Choose any missing successors and deputies, and list the steps left. |
| `successor ACCOUNT MEMBER` | Choose who takes it over. |
| `deputy ACCOUNT MEMBER` | Choose who else takes a vital account over. |
| `confirm ACCOUNT` | As its successor or deputy, say that you've got in yourself. |
| `remove MEMBER... from ACCOUNT` | Say that these graduates are off it. |
| `farewell MEMBER` | Let a graduate go, once nothing relies on them. |
| `help`, `quit` | List these commands, or leave. |

## Tokens
Anyone with a token can use the console, member or not. A token acts for the member who has its name, ignoring case. To add or change one, edit `TOKENS` and restart the server.

**To rename a member who has a token,** rename the token first:
1. Change the name of each of their tokens in `TOKENS`, and restart.
2. Type the `rename` straight away. Until then the token doesn't act for them, and their `farewell` wouldn't stop it.

**To use a name again after its `farewell`:**
1. Take every token under that name out of `TOKENS`, and restart.
2. Type `member` with the name, or `rename` a member to it. If that member has a token, take it out in step 1 too.
3. Add the member's token under the name, and restart again. **Never put the graduate's token back for someone else,** since the graduate could then confirm accounts in their place.

## Limits
**The server trusts the people who have tokens.**
- It can't see the real accounts, so it takes each description and confirmation on trust.
- Anyone can type `forget`, which isn't a handover step. It can leave an account with no way in, with a warning. `forget graduating` ends the wait for confirmations, `forget vital` ends the wait for a deputy, and `forget account` has no undo.
- Anyone can lock out someone whom no account relies on, with `graduating` and then `farewell`. To undo that, follow the three steps for using a name again. It's the same person, so their old token can go back. If nobody's token still works, add one under a new name in step 1.
- A member who has no token can be renamed to any free name that has one. So someone who has a token and isn't a member could give such a successor or deputy their own name, and confirm in their place.
- The connection isn't encrypted, so from another machine use an SSH tunnel.

**A vital mark covers only its own account's handover.** It asks nothing of an account that relies on no graduate, nor of the accounts that recover it.

**Names have to be plain.**
- A name ignores case, has at most 64 bytes, and has no space, `+`, comma or control character. If a token's name breaks that rule, the server exits with code 2.
- A name with a colon needs the JSON form of `TOKENS`, which maps each token to its name, as in `TOKENS='{"SECRET":"dr:who"}'`.
- Only four invisible characters are refused. Other lookalikes aren't caught, such as `ben` with a joiner or with a Cyrillic `е`, so type names and don't paste them.

**There's room for 500 members and 200 accounts.** An account can have 10 recoveries, each with 8 needs.
- Those who have had their `farewell` count among the 500, though no report lists them. To free a place, you need the graduate's name. Take any token of theirs out of `TOKENS` and restart, and then type `member NAME` and `forget member NAME`.
- The largest club, in which everyone holds every account, needs about 256 MB of memory. Entering it at full speed can take over 4 GB of disk until the store has compacted it.

## Older builds
A club that an earlier build saved loads as it was.
- One from before there were vital marks has none. Once a mark has been saved, such a build may refuse the data.
- A saved name that has an invisible character can still be used, or mended with `rename`.
- An earlier build let a member be renamed away from their token. If one was, change that token's name in `TOKENS` to match.

## What's proved
These rules are about the club as it was described. They know a person by their token's name, so they don't cover a change to `TOKENS`, or one person who has tokens under two names.

**Access**
- An account has a way in exactly when someone holds it, or a chain of recoveries leads to it from held accounts. A circle of accounts that recover only one another never counts, and nor does a recovery that lacks even one of its needs.
- `rehearse` leaves out just the graduates and any members who were named. It calls an account safe exactly when the rest could get into it, and marks it `(already)` exactly when it has no way in even now. The recovery that it picks is one that they could use, and never leads round a circle.
- `risks` lists an account under a member exactly when a plain `rehearse` calls it safe, and rehearsing without that member loses it. Its `Lost anyway` line has just what a plain `rehearse` loses.

**Handovers**
- No handover step (`successor`, `deputy`, `confirm`, `remove` or `farewell`), in any order, takes away an account's last way in.
- While a member is marked as graduating, they come off an account or one of its recoveries only once its successor has confirmed it, and so has its deputy if it's vital. Each has to be a holder who is staying, and the removal is then accepted. Only an account that has no way in needs no confirmation.
- Only a successor's or a deputy's own `confirm` makes a confirmation, and one passes to another name only if the old name has no token. No series of commands lets one token make both of an account's confirmations.
- A confirmation lasts only while its member has a role, is staying and holds the account, and the account relies on a graduate.
- `successor` and `deputy` are accepted exactly when the account relies on a graduate, the member is staying and doesn't have the other role, and for `deputy`, the account is vital. Neither changes the other role.
- A vital account stays in the club, and stays vital, until `forget vital` names it.
- A graduate can leave exactly when no account relies on them, and no account ever relies on someone who has left. A token with their name is then refused every change and every report, and no command brings the name back while it has a token.

**The checklist**
- It fills each empty role of an account that has a way in and relies on a graduate, and never replaces someone who has been chosen.
- It chooses among the staying members, leaving out whoever has the account's other role. It prefers a holder of the account, then someone who has a token, then whoever has the fewest accounts so far, then the first by name.
- It's refused exactly when an account needs a successor and nobody is staying, when one needs both roles and just one member is staying, or when whoever asks has had their `farewell`.
- It leaves out no step, and has the confirmations first, then the removals, then the farewells. If whoever asks is graduating, their own farewell comes last.
- If it's followed in order, with no other change meanwhile, each step is accepted. The graduates are then gone, and just the same accounts have a way in. This supposes that each successor and deputy has a token and types their own `confirm`, and that whoever asked types the rest.
- Its warnings name just the people who have a confirmation on it and no token, and just the vital accounts that `risks` would list under a member once it had been followed.

**Names**
- No new name has one of the invisible characters U+00AD, U+200B, U+2060 or U+FEFF.
- `rename` is accepted exactly when the old name is an account's, or a current member's who has no token, and the new one is free and has none of those characters. After a `farewell`, a name is free only for a member, and only once it has no token.
- After a rename, the old name is nowhere in the club, and all else is as it was under the new name, including roles and confirmations. `rehearse` and `risks` find the same for each account as they did before.
- No command but `forget member` takes a member off a name that has a token, so their `farewell` stops that token.

**Saving**
- A command runs once on the saved club, in the name of whoever signed in, and just the club that it leaves is saved. `rehearse` and `risks` read the saved club too.
- A refused command saves nothing, and a command gets its `ok` only after the store has reported it saved.

### Where the proofs stop
- They begin after a line has been parsed and a token checked, and end before a reply is put into words.
- They take the store's word for how it reads and writes rows, that a lookup returns, and that a change is saved whole and survives a crash.
- They're about commands that finish, so they don't rule out a panic, or running out of memory or time.
- They suppose that only this server has changed the data. Loading it doesn't look for a stale confirmation, or for an account that relies on something that's gone.
- A few rules are checked whenever a value is made, changed or loaded. These are that a name has the right size, that a recovery needs something, that only a vital account has a deputy, and that the deputy isn't its successor.

## What's only tested
Generated clubs and sessions, most of them judged by a slow model, check that:
- A description records just what was typed, and `forget` takes back just that. A `graduating` mark, a role or a confirmation ends only when it should.
- The checklist has no needless step, has each account after those that can recover it, and has a deputy straight after the successor. In a circle, a recovery that it names needs no account that's confirmed later.
- The checklist can be followed as it's printed, its warnings are in their places and in order of name, and its choices don't depend on the order in which members and holders were entered.
- A refused `remove` names the right member, and with just one member staying, a refused `checklist` names the right account.
- `rehearse` prints the right circles, holders and recoveries, and `risks` has the right order, `(vital)` marks and count.
- After a rename, the reports differ only by the name and the order.
- The server starts exactly when each token could sign in.

Examples and simulations check:
- The wording of replies, which refusal comes first, what else `member` and `forget` accept, and the limits on a club's size.
- Parsing, reading the names in `TOKENS`, signing in and a connection's limits.
- Simultaneous commands, shutdowns, crashes, power losses and full disks.

test/run.py drives the built server through the handover above, clubs that earlier builds saved, the largest clubs, and clubs of many shapes with little memory. slow/largest.sh runs it with everyone holding every account.

To check it all, run `stet prove --thorough`, and then `stet test --thorough --scripts`.
