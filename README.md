# Club Keys Before Graduation

A TCP console that finds which of a student club's accounts would become unrecoverable after graduation, and guides the handovers in a safe order. You give it names only, and never an account's password or codes.

## Running it
Give each person a random token, so that the server knows who is confirming.

    stet build
    export TOKENS="ana:$(openssl rand -hex 16),ben:$(openssl rand -hex 16)"
    echo "$TOKENS"
    tmp/main --listen 127.0.0.1:7000 --data data

Connect with `nc 127.0.0.1 7000`, and type `login` and your token. The connection isn't encrypted, so from another machine use an SSH tunnel. To add a token, restart the server. The club is saved in `data`.

## A handover
The website depends on a domain, whose password reset goes to a mailbox on that same domain. Ana types:

    member ana ben
    account website domain mailbox
    holds ana domain mailbox
    recover website with domain
    recover domain with mailbox
    recover mailbox with domain
    graduating ana
    rehearse
      Without ana:
      LOST    domain: held only by ana, and recovery lacks mailbox
      LOST    mailbox: held only by ana, and recovery lacks domain
      LOST    website: nobody holds it, and recovery lacks domain
      CIRCLE  domain, mailbox: recovering any of these takes another of them
    ok 3 of 3 accounts would have no way in
    checklist
      1. ben gets into domain (ask ana), then types: confirm domain
      2. ben gets into mailbox (ask ana), then types: confirm mailbox
      3. Once ben has confirmed, take ana off domain, then type: remove ana from domain
      4. Once ben has confirmed, take ana off mailbox, then type: remove ana from mailbox
      5. Once nothing relies on ana, type: farewell ana
    ok 5 steps left
    remove ana from domain
    error ben has to confirm domain first

Ben signs in with his own token to confirm, and the other steps then go through. If a password was shared, the successor should be the one to change it.

| Command | Meaning |
|-|-|
| `member NAME...` | These people are in the club |
| `account NAME...` | The club has these accounts or credentials, such as a security key or backup codes |
| `holds MEMBER ACCOUNT...` | This member can get into these alone |
| `recover ACCOUNT with NAME + NAME...` | These, all together, can recover it. Use a line for each alternative. Name a member for what can't be handed on, such as their phone or university mail |
| `graduating MEMBER...` | These members will be leaving |
| `forget LINE` | Take back a line of any kind above, as in `forget holds ben domain` |
| `show` | List all that has been described |
| `rehearse [MEMBER...]` | See what's lost without the graduates, and without these too |
| `checklist` | Choose any missing successors, and list the steps left |
| `successor ACCOUNT MEMBER` | Choose who takes it over |
| `confirm ACCOUNT` | As its successor, say that you've got in yourself |
| `remove MEMBER... from ACCOUNT` | Say that these graduates are off it |
| `farewell MEMBER` | Let a graduate go, once nothing relies on them. Their token stops working |
| `help`, `quit` | |

A reply ends with its only unindented line, which begins with `ok` or `error`.

## What's proved
These are about the club as it was described. The server can't see the real accounts, so it takes a successor's word.
- The search finds an account exactly when someone holds it, or a chain of recoveries leads to it from held accounts.
- A circle of accounts that recover only one another never counts as access, and nor does a recovery that lacks even one of its needs.
- A rehearsal counts an account as safe exactly when the remaining members could get into it, and tells a new loss from an old one.
- No handover step (`successor`, `confirm`, `remove` or `farewell`), in any order, leaves a reachable account without a way in.
- While a member is marked as graduating, they come off an account that they hold only if a staying holder has confirmed it. Only the chosen successor's own `confirm` makes a confirmation.
- Once a staying holder has confirmed, the graduates can be removed. A graduate can leave exactly when no account relies on them.
- Each successor that the checklist chooses is the staying member that the rule prefers at that point: a holder of the account, then whoever has the fewest accounts, then the first by name. It never replaces a successor who has been chosen.

## What's only tested
- That the checklist is in a good order, that it chooses a successor wherever one is needed, and that following it finishes the handover. Generated clubs are compared with a slow model.
- How a member's accounts are counted, and that a club gets the same successors in whatever order its members and holders were entered.
- That a graduate who is only needed for a recovery also waits for a confirmation, and that a confirmation doesn't outlast its handover.
- The wording of reports, including the circles and recoveries that they name.
- Signing in, parsing, and that each command reaches the right rule with the right user.
- Saving: simultaneous commands, crashes, power losses and full disks.
- The largest club, on the built server, by test/run.py and slow/largest.sh.
