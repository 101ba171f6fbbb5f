# Club Keys Before Graduation

A TCP console that finds which of a student club's accounts would become unrecoverable after graduation, and guides the handovers in a safe order. You give it names only, and never an account's password or codes.

## Running it
Give each person a random token, so that the server knows who is confirming.

    stet build
    export TOKENS="ana:$(openssl rand -hex 16),ben:$(openssl rand -hex 16)"
    echo "$TOKENS"
    tmp/main --listen 127.0.0.1:7000 --data data

A token's name has to be one that a member could have: at most 64 bytes, with no space, `+`, comma or control character. Otherwise the server exits with code 2. The token itself may have spaces inside it.

Connect with `nc 127.0.0.1 7000`, and type `login` and your token. The connection isn't encrypted, so from another machine use an SSH tunnel. To add a token, restart the server. The club is saved in `data`.

The largest club, with 500 members who each hold all 200 accounts, needs about 256 MB of memory. Each change saves the whole of every account that it touches, so entering that club at full speed can take 4 GB of disk until the store has compacted it.

## A handover
The website depends on a domain, whose password reset goes to a mailbox on that same domain. Ana types:

    member ana ben
    account website domain mailbox
    holds ana domain mailbox
    recover website with domain
    recover domain with mailbox
    recover mailbox with domain
    graduating ana
    rehearse
      Without ana:
      LOST    domain: held only by ana, and recovery lacks mailbox
      LOST    mailbox: held only by ana, and recovery lacks domain
      LOST    website: nobody holds it, and recovery lacks domain
      CIRCLE  domain, mailbox: recovering any of these takes another of them
    ok 3 of 3 accounts would have no way in
    checklist
      1. ben gets into domain (ask ana), then types: confirm domain
      2. ben gets into mailbox (ask ana), then types: confirm mailbox
      3. Once ben has confirmed, take ana off domain, then type: remove ana from domain
      4. Once ben has confirmed, take ana off mailbox, then type: remove ana from mailbox
      5. Once nothing relies on ana, type: farewell ana
    ok 5 steps left
    remove ana from domain
    error ben has to confirm domain first

Ben signs in with his own token to confirm, and the other steps then go through. If a password was shared, the successor should be the one to change it.

If a confirmation that's still to come falls to someone without a token, the checklist says so just before step 1. Give them a token, or choose someone else with `successor`.

      No token yet, so they can't confirm until they have one: abe, eli

| Command | Meaning |
|-|-|
| `member NAME...` | These people are in the club |
| `account NAME...` | The club has these accounts or credentials, such as a security key or backup codes |
| `holds MEMBER ACCOUNT...` | This member can get into these alone |
| `recover ACCOUNT with NAME + NAME...` | These, all together, can recover it. Use a line for each alternative. Name a member for what can't be handed on, such as their phone or university mail |
| `vital ACCOUNT...` | Two people have to take each of these over |
| `graduating MEMBER...` | These members will be leaving |
| `forget LINE` | Take back a line of any kind above, as in `forget holds ben domain` |
| `rename OLD to NEW` | Correct a member's or an account's name everywhere |
| `show` | List all that has been described |
| `rehearse [MEMBER...]` | See what's lost without the graduates, and without these too |
| `risks` | See what would rest on one member, without the graduates |
| `checklist` | Choose any missing successors and deputies, and list the steps left |
| `successor ACCOUNT MEMBER` | Choose who takes it over |
| `deputy ACCOUNT MEMBER` | Choose who else takes a vital account over |
| `confirm ACCOUNT` | As its successor or deputy, say that you've got in yourself |
| `remove MEMBER... from ACCOUNT` | Say that these graduates are off it |
| `farewell MEMBER` | Let a graduate go, once nothing relies on them. Their token stops working |
| `help`, `quit` | |

A reply ends with its only unindented line, which begins with `ok` or `error`.

`member`, `account` and `rename` refuse a new name that has one of the invisible characters U+00AD, U+200B, U+2060 or U+FEFF, which can come along when a name is pasted. The joiners U+200C and U+200D are allowed, and a name that's already saved can still be used, or mended with `rename`. **Other lookalike names aren't caught,** such as `ben` with a joiner or with a Cyrillic `е`, so type names and don't paste them.

## Correcting a name
    rename bne to ben
    ok bne is now ben

The name changes everywhere at once, even in a full club or in mid-handover. Holdings, recoveries, a `vital` mark, `graduating`, successors, deputies and confirmations all carry over. From then on the new name is the one that's put in order or breaks a tie, and the old one is free. A rename never merges two, so it's refused if the new name is an account's or a member's.

Tokens are matched to members by name, ignoring case, so a member whose name has a token can't be renamed. An account can.

    rename ana to anna
    error ana has a token, so change its name in TOKENS and restart first

1. In `TOKENS`, change the name of each of Ana's tokens to `anna`. The tokens themselves stay the same.
2. Restart the server.
3. Type `rename ana to anna` straight away. Until then her token doesn't act for her, and her `farewell` wouldn't stop it.

- **A member who has no token can be renamed to a name that has one,** as `bne` is to `ben`, and the server takes your word that it's the same person. So someone who has a token, and isn't a member or has been forgotten as one, could give such a successor or deputy their own name and confirm in their place. One token still can't supply both confirmations.
- Someone who has had their `farewell` can't be renamed. A member can take their name once it has no token, as with `member`, and an account can't. So to give a graduate's name to a member who has a token, take that token off in step 1, and after step 3 put it back under the new name and restart again.
- An earlier build let a member be renamed away from their token. If one was, change that token's name in `TOKENS` to match.

## What rests on one member
A finished handover can still leave an account with just one person. `risks` leaves out the graduates, and lists what losing each staying member would lose as well:

    risks
      Lost anyway: forum
      Without dev: discord, instagram (vital)
      Without cleo: bank (vital)
    ok 3 of 10 accounts would rest on one member

The longest lists come first, and then they go by name. An account may come under several members, and counts once. `Lost anyway` has what a plain `rehearse` loses, and isn't counted.

## Vital accounts
Wherever an account that's marked `vital` needs a successor, it needs a deputy too, who is a different staying member. Each types their own `confirm`, in either order, and `remove` waits for both.

    member ana ben cleo
    account bank
    holds ana bank
    vital bank
    graduating ana
    checklist
      1. ben gets into bank (ask ana), then types: confirm bank
      2. cleo gets into bank (ask ana), then types: confirm bank
      3. Once ben and cleo have confirmed, take ana off bank, then type: remove ana from bank
      4. Once nothing relies on ana, type: farewell ana
    ok 4 steps left

If following the checklist would leave a vital account resting on one member, it says so just after its last step. The line has each vital account that `risks` would then list under a member, in order of name, and isn't a step.

      Vital, but would still rest on one member after these steps: bank, website

To choose the deputy yourself, use `deputy`. If an account needs both roles and just one member is staying, the checklist is refused. An account that has no way in still needs no confirmation.

- **A mark asks nothing of an account that relies on no graduate, nor of the accounts that recover it.** So a vital account can still rest on one member, as the checklist and `risks` show. Give it another holder, or mark the accounts that recover it.
- **`forget vital` lifts the wait** for a deputy, and anyone with a token can type it. The deputy's role and confirmation end, and they keep what they hold.
- `forget account` refuses a vital account, and with it the whole line, so take the mark back first. An account that has no mark is erased with no undo.
- If an account is marked in mid-handover, its successor's confirmation stands, but any graduates still on it wait for a deputy.

A club that was saved before there were marks loads with none. Once a mark has been saved, a build from before them may refuse the data.

## Using a graduate's name again
While the server has any token under a name that has had its `farewell`, whatever its case, `rename` won't give a member that name, and `member` refuses the whole line:

    member cleo ana
    error ana has graduated, so take their token off the server first

1. Take every token under that name out of `TOKENS`, and restart the server.
2. Type `member ana`, or the `rename`.
3. Make a new token for the new Ana, add it to `TOKENS`, and restart again.

**Never put the old token back.** The server can't tell it from a new one, so the graduate could sign in and confirm accounts in the new member's place.

An account can't have a graduate's name, whether or not it has a token:

    account ana
    error ana has graduated, so an account can't have their name

## What's proved
These rules have three limits in common:
- **They're about the club as it was described.** The server can't see the real accounts, so it takes a successor's or a deputy's word. That a description records just what you typed, and that a `graduating` mark stays until you take it back, is only tested.
- **They know a person by their token's name.** They don't cover a change to `TOKENS`, or one person who has tokens under two names. And a member who has no token can be renamed to any free name that has one. See [Correcting a name](#correcting-a-name).
- **`forget` isn't a handover step,** and anyone with a token can type it. It can leave an account with no way in, with a warning. `forget graduating` ends a graduate's wait for confirmations, and `forget vital` ends the wait for a deputy.

**Names**
- No new member or account has U+00AD, U+200B, U+2060 or U+FEFF in its name.
- `rename` is accepted exactly when the old name is an account's, or a current member's who has no token, and the new one is free and has none of those characters. A graduate's name is free again only for a member, after their `farewell` and once it has no token.
- No command takes a member off a name that has a token, so their `farewell` stops that token. Only `forget member` frees the name, and they're then no longer in the club.
- After a rename, the old name is nowhere in the club. All else is as it was under the new name: who is staying or graduating, and each account's holders, recoveries, mark, successor, deputy and confirmations.
- A rename changes no account's fate. A rehearsal, whoever it leaves out, finds each account kept, regained, lost or lost already as it did before, and `risks` lists each where it did before.

**Access**
- An account counts as reachable, or having a way in, exactly when someone holds it, or a chain of recoveries leads to it from held accounts.
- A circle of accounts that recover only one another never counts as access, and nor does a recovery that lacks even one of its needs. One that has them all does.
- A rehearsal counts an account as safe exactly when the remaining members could get into it. It marks a lost account `(already)` exactly when it has no way in even now. The recovery that it picks is one that they could use, and never leads round a circle.
- The rehearsal that's shown is of the saved club, and leaves out just the graduates and any members who were named.
- `risks` lists an account under a member exactly when a plain `rehearse` calls it safe, and rehearsing without that member loses it. `Lost anyway` has just what a plain `rehearse` loses. Both are of the saved club.

**Handovers**
- No handover step (`successor`, `deputy`, `confirm`, `remove` or `farewell`), in any order, leaves a reachable account without a way in.
- While a member is marked as graduating, they come off an account only if a staying holder has confirmed it, whether they hold it or are only named in a recovery. The one exception is an account that has no way in.
- If the account is vital, that takes two staying holders, its successor and its deputy, who have each confirmed it. That they're two different members is checked whenever an account is changed or loaded.
- A vital account stays in the club, and stays vital, until `forget vital` names it.
- Only the chosen successor's or deputy's own `confirm` makes a confirmation. A rename makes none, and gives one to another name only if the member's old name has no token. A confirmation lasts only while they have a role, are staying and hold the account, and the account relies on a graduate.
- While the tokens stay the same, no series of commands, renames included, lets one token make both of an account's confirmations.
- `successor` and `deputy` are accepted exactly when the account relies on a graduate, the member is staying and doesn't have the other role, and for `deputy`, the account is vital. Neither changes the other role.
- Once a staying holder has confirmed as successor, and another as deputy if the account is vital, the graduates can be removed. A graduate can leave exactly when no account relies on them, and no account ever relies on someone who has left.
- After a `farewell`, a token with that name is refused every change and every report. No command brings the name back while it has a token.

**The checklist**
- It chooses a successor for each reachable account that relies on a graduate and has none, and likewise a deputy if the account is vital.
- It's refused only if an account needs a successor and nobody is staying, if one needs both roles and just one member is staying, or if whoever asks has had their `farewell`.
- It chooses among the staying members, leaving out whoever has the account's other role. It prefers a holder of the account, then someone who has a token, then whoever has the fewest accounts so far, then the first by name. It never replaces a successor or a deputy who has been chosen.
- The people that it names as having no token yet are just those who have a confirmation on it and no token.
- It leaves out no step, and has the confirmations first, then the removals, then the farewells. If whoever asks is graduating, their own farewell is the last step. That each account comes after those that can recover it is only tested.
- If it's followed in order, with no other change meanwhile, each step is accepted. The graduates are then gone, and just the same accounts have a way in. This supposes that each successor and deputy has a token and types their own `confirm`, and that whoever asked for the checklist types the rest.
- The accounts that it names as still resting on one member are just the vital ones that `risks` would list under a member once it had been followed in that way.

**Saving**
- A command runs once on the saved club, in the name of whoever signed in, and the rows then hold just the club that it left. So the rules above are true of what's saved.
- A refused command changes no row, and a command gets its `ok` only after the store has reported it saved.

### Where the proofs stop
- They begin after a line has been parsed and a token checked, and end before a reply is put into words.
- They're given the names that have tokens. Reading those from `TOKENS`, and matching them as `login` does, is only tested.
- They take the store's word for how it reads and writes rows, that a lookup returns, and that a change is saved whole and survives a crash.
- They're about commands that finish, so they don't rule out a panic, or running out of memory or time.
- They suppose that only this server has changed the data. Loading it doesn't check for a stale confirmation, or for an account that relies on a member or an account that's gone. No command can leave such a fault, but in data that has one, a checklist might not finish and a rename might change an account's fate.

## What's only tested
Generated clubs are compared with a slow model for these:
- That the checklist has no needless step, and has each account after those that can recover it. In a circle, a recovery that it names needs no account that's confirmed later.
- That an account's deputy is chosen, and has their step, straight after its successor, and which account is named when just one member is staying.
- That a role or a confirmation ends only when it should, so that a description or a correction leaves the other role alone, and whom `remove` says it's waiting for.
- The order of what `risks` prints, its `(vital)` marks and its count.
- The `CIRCLE` lines, and the holders and recoveries that a rehearsal's `kept` and `regain` lines print.
- That the `No token yet` line has each person once, in order of name, and comes just before step 1.
- That the `Vital, but would still rest` line has each account once, in order of name, comes just after the last step, and is left out if it would be empty or nobody is graduating.
- That the checklist can be followed as it's printed, and that a club gets the same successors and deputies in whatever order its members and holders were entered.

Generated clubs are also renamed, to check that `show` has the old name nowhere and as many lines as before, that a recovery's needs stay in order, and that the reports differ only by the name and the order.

Generated lines check that describing records what was typed, and that forgetting takes back just that. Generated tokens check that the server starts exactly when a token could sign in.

These are tested by examples and simulations:
- The rest of the reports' wording, such as why an account is lost, and a correction's warnings.
- The limits on a club's size, what else `forget` refuses, which error a refused `rename` gives, and that `member` accepts a graduate's name once its token is gone.
- That a refusal calls a name a member's, an account's or a graduate's only if it is.
- Checking tokens, parsing and a connection's time limits.
- Simultaneous commands, crashes, power losses and full disks.
- That a club saved by an earlier build loads, with its marks, its roles, its confirmations and names that have invisible characters.
- The largest club, the time that `risks` and `checklist` take on it, and clubs of many shapes with little memory, on the built server, by test/run.py and slow/largest.sh.

## What's checked at run time
The size of each name, and that each recovery needs something, are checked as they're made or loaded. That only a vital account has a deputy, and that the deputy isn't its successor, are checked whenever an account is changed or loaded. The rules in `State.rules` are only proved, and don't run.
