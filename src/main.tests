// These tests run the real main on a simulated network, disk and clock.
import json
import tasks
import server/scenarios {
  checkpoint, close, power_loss, send_sigterm, set_disk_fault, start, wait, write_bytes,
}
import ./helpers { bank_lines, command_in, mistyped_lines, usual_tokens, vital_lines }
import ./names { Name }

with scenarios

fn token_of(person: Str) -> Text { "token-for-tests-{person}" }

// The server isn't running until the scenario starts it.
fn with_machine(scenario: fn()) {
  scenarios.run(main, autostart: false, settings: ["--listen", "127.0.0.1:8090"], scenario)
}

// Starts the server with these tokens, and has op describe the club. Each token's owner is signed
// in, on a connection that has their name.
fn with_club(lines: [Text], scenario: fn(), tokens: [Name] = usual_tokens) {
  with_machine(() => {
    start([setting_for(tokens)])
    for name in tokens { sign_in(name) }
    for line in lines { expect send("op", line) == "ok noted" }
    scenario()
  })
}

fn setting_for(tokens: [Name]) -> Text {
  "TOKENS={tokens.map(name => "{name}:{token_of(name)}").join(",")}"
}

// Only op is signed in afterward.
fn restart_with_tokens(tokens: [Name]) {
  start([setting_for(tokens)])
  reconnect("op")
}

fn sign_in(person: Str) {
  expect send(person, "login {token_of(person)}").contains("\nok hello {person}.")
}

fn reconnect(person: Str) {
  close(person)
  sign_in(person)
}

// Sends a line on the named connection, which stays open. Returns the reply, which is empty if
// there wasn't one.
fn send(connection: Str, line: Str) -> Text {
  write_bytes(connection, "{line}\n", 10s).bytes().utf8_lossy().trim_end()
}

// Returns what the server sends on the connection within this time.
fn hear(connection: Str, time: Duration) -> Text {
  write_bytes(connection, "", time).bytes().utf8_lossy().trim_end()
}

// Returns the reply to a new connection's first line, without the greeting.
fn reply_to_first_line(line: Str) -> Text {
  replies = send("newcomer", line)
  close("newcomer")
  replies.cut('\n').1 else ""
}

// Asks for the checklist, which makes Ben the account's successor. If it's vital, Cleo is its
// deputy.
fn begin_handover(account: Str, steps: Int) {
  checklist = send("op", "checklist")
  expect checklist.starts_with("  1. ben gets into {account} ")
  expect checklist.ends_with("\nok {steps} steps left")
}

fn holders(account: Str) -> List<Text> {
  send("op", "show").lines().filter_map(line => {
    ["holds", member, held] = line.words().list() else return none
    if held == account { "{member}" } else { none }
  })
}

// ## Connections and saving

test "what was noted survives a power failure" {
  with_club([], () => {
    expect send("ana", "member Ben ana ben") == "ok noted"
    for line in ["account wiki", "holds ben wiki", "recover wiki with ben + ana"] {
      expect send("ana", line) == "ok noted"
    }

    for line in ["member typo", "account oops"] {
      expect send("ana", line) == "ok noted"
      expect send("ana", "forget {line}") == "ok forgotten"
    }

    power_loss()
    start([])
    reconnect("ana")
    expect send("ana", "show") == """
        member ana
        member ben
        account wiki
        holds ben wiki
        recover wiki with ana + ben
      ok 2 members, 1 account
      """
  })
}

test "a change that can't be saved says so, and isn't seen by later reads" {
  with_club([], () => {
    set_disk_fault(:full)
    expect send("ana", "member ana") == "error that wasn't saved, so try again later"
    expect send("ana", "show") == "ok 0 members, 0 accounts"
  })
}

test "a command that's refused partway changes nothing" {
  with_club([], () => {
    crowd = List.filled_by(501, i => "m{i}").join(" ")
    expect send("ana", "member {crowd}") == "error there's room for only 500 members"
    expect send("ana", "show") == "ok 0 members, 0 accounts"
  })
}

test "without the right token the connection is closed, and no later line runs" {
  with_club([], () => {
    (line, reason) = each(
      ("show", "the first line has to be: login TOKEN"),
      ("member eve", "the first line has to be: login TOKEN"),
      ("login ana", "that isn't anyone's token"),
    )
    reply = write_bytes("stranger", "{line}\nlogin {token_of("ana")}\nmember eve\n", 1s)
    expect reply.bytes().utf8_lossy().lines()[1..] == ["error {reason}"]
    expect reply.is_closed()
    expect send("ana", "show") == "ok 0 members, 0 accounts"
  })
}

test "a maintainer can mistype, pause, ask for help and leave" {
  with_club([], () => {
    expect send("ana", "\r\nshwo\r") == "error that isn't a command, but help lists them"
    wait(5m)
    expect send("ana", "HELP").ends_with("\nok give names only, and never a password or a code")
    reply = write_bytes("ana", "quit\n", 1s)
    expect reply.bytes() == "ok goodbye\n" and reply.is_closed()
  })
}

test "a client has a minute to sign in, an hour between lines and 30 s to finish one" {
  with_club([], () => {
    goodbye = "error you were silent for too long"
    expect hear("stranger", 1s).starts_with("ok Club Keys")
    expect hear("stranger", 55s) == "" and hear("stranger", 10s) == goodbye

    expect write_bytes("ben", "sho", 25s).bytes().is_empty() and hear("ben", 10s) == goodbye

    expect send("ana", "show") == "ok 0 members, 0 accounts"
    expect hear("ana", 59m) == "" and hear("ana", 2m) == goodbye
  })
}

test "a line can have 64 KiB, and a longer one closes the connection" {
  with_club([], () => {
    expect send("op", "member ben".pad_end(65_536)) == "ok noted"
    reply = write_bytes("op", "{"member cleo".pad_end(65_537)}\n", 10s)
    expect reply.bytes() == "error that line is too long\n" and reply.is_closed()

    reconnect("op")
    expect send("op", "show") == "  member ben\nok 1 member, 0 accounts"
  })
}

test "whoever is signed in is told of a shutdown, and the server exits with code 0" {
  with_club([], () => {
    before = checkpoint()
    send_sigterm()
    expect hear("ana", 1s) == "error the server is shutting down"
    expect before.exit_codes() == [0]
  })
}

test "a graduate's token stops working, even on a connection that's already open" {
  with_club(["member ana ben", "graduating ana"], () => {
    expect send("ben", "farewell ana") == "ok ana has graduated"
    for line in ["show", "member ana"] { expect send("ana", line) == "error ana has graduated" }

    reply = write_bytes("again", "login {token_of("ana")}\n", 1s)
    expect reply.bytes().ends_with("\nerror ana has graduated\n") and reply.is_closed()
  })
}

// ## Handovers

// Ana is graduating from a domain that Eve and Ben hold too.
const shared_domain_lines: List<Text> = [
  "member ana ben eve",
  "account domain",
  "holds ana domain",
  "holds eve domain",
  "holds ben domain",
  "graduating ana",
]

const domain_lines: List<Text> = [
  "member ana ben cleo",
  "account domain",
  "holds ana domain",
  "graduating ana",
]

test "of two holders who tie, the first by name is the successor, and can confirm" {
  with_club(shared_domain_lines, tokens: usual_tokens + ["eve"], () => {
    expect send("ana", "checklist").lines()[0]
      == "  1. ben gets into domain (with their own sign-in), then types: confirm domain"
    expect send("eve", "confirm domain") == "error only ben, its successor, can confirm domain"
    expect send("ben", "confirm domain") == "ok ben has confirmed access to domain"
  })
}

test "a successor who was chosen stays after a restart, though the rule prefers another" {
  with_club(shared_domain_lines, tokens: usual_tokens + ["eve"], () => {
    expect send("ana", "successor domain eve") == "ok eve is the successor for domain"
    steps = send("ana", "checklist")
    expect steps.starts_with("  1. eve gets into domain")

    power_loss()
    start([])
    reconnect("ana")
    expect send("ana", "checklist") == steps
  })
}

test "if nobody who stays holds the account, a tie goes to the first by name too" {
  lines: List<Text> = ["member ana eve ben", "account domain", "holds ana domain", "graduating ana"]
  with_club(lines, tokens: usual_tokens + ["eve"], () => {
    expect send("ana", "checklist").lines()[0]
      == "  1. ben gets into domain (ask ana), then types: confirm domain"
  })
}

test "a confirmation counts only on the successor's own connection" {
  with_club(domain_lines, () => {
    begin_handover("domain", steps: 3)
    expect send("ana", "confirm domain") == "error only ben, its successor, can confirm domain"
    expect send("ben", "confirm domain") == "ok ben has confirmed access to domain"
  })
}

test "a removal that races with the confirmation succeeds only if it came second" {
  with_club(domain_lines, () => {
    begin_handover("domain", steps: 3)
    (removal, confirmation) = simulate(
      only: [],
      () => tasks.all(
        () => send("ana", "remove ana from domain"),
        () => send("ben", "confirm domain"),
      ),
    )
    expect confirmation == "ok ben has confirmed access to domain"
    if removal == "ok domain no longer relies on ana" {
      expect holders("domain") == ["ben"]
    } else {
      expect removal == "error ben has to confirm domain first"
        and holders("domain") == ["ana", "ben"]
    }
  })
}

test "holders who remove each other while the successor starts graduating can't empty an account" {
  with_club(domain_lines, () => {
    begin_handover("domain", steps: 3)
    expect send("ben", "confirm domain").starts_with("ok")
    replies = simulate(
      only: [],
      () => tasks.map(
        [
          ("ana", "remove ben from domain"),
          ("ben", "remove ana from domain"),
          ("cleo", "graduating ben"),
        ],
        ((person, line)) => send(person, line),
      ),
    )
    expect replies[0].starts_with("error") and replies[2] == "ok noted"
    expect holders("domain") == if replies[1].starts_with("ok") { ["ben"] } else { ["ana", "ben"] }
  })
}

// This runs many times, with a crash, a power loss, a full disk or a failed sync at each write.
test "whatever fails, a confirmation is saved whole or not at all, and one that got ok is kept" {
  with_club(domain_lines, () => {
    begin_handover("domain", steps: 3)
    reply = simulate(() => send("ben", "confirm domain"))

    for person in ["ana", "op"] { reconnect(person) }
    removal = send("ana", "remove ana from domain")
    if removal.starts_with("ok") {
      expect holders("domain") == ["ben"]
      expect reply != "error that wasn't saved, so try again later"
    } else {
      expect removal == "error ben has to confirm domain first" and holders("domain") == ["ana"]
      expect not reply.starts_with("ok")
    }
  })
}

// Marking Ben changes his row and the domain's. If only his were saved, his confirmation would
// count again once he was unmarked.
test "whatever fails, a change to a member and to an account is saved for both or for neither" {
  with_club(domain_lines, () => {
    begin_handover("domain", steps: 3)
    expect send("ben", "confirm domain").starts_with("ok")
    reply = simulate(() => send("ben", "graduating ben"))

    // A command whose connection was cut may still be on its way to the disk.
    if reply.is_empty() { wait(10s) }

    for person in ["ana", "cleo"] { reconnect(person) }
    if send("cleo", "show").contains("graduating ben\n") {
      expect reply != "error that wasn't saved, so try again later"
      expect send("cleo", "forget graduating ben") == "ok forgotten"
      expect send("ana", "remove ana from domain")
        == "error a successor has to confirm domain first"
    } else {
      expect not reply.starts_with("ok")
      expect send("ana", "remove ana from domain") == "ok domain no longer relies on ana"
    }
  })
}

test "a checklist whose successors have been chosen can still be read when the disk is full" {
  with_club(domain_lines, () => {
    begin_handover("domain", steps: 3)
    set_disk_fault(:full)
    expect send("ben", "confirm domain") == "error that wasn't saved, so try again later"
    expect send("ana", "checklist").ends_with("\nok 3 steps left")
  })
}

// ## Tokens

test "a token may have spaces inside it" {
  with_machine(() => {
    start(["TOKENS=ana:correct horse battery staple"])
    for line in ["login correct horse battery staple", " LOGIN  correct horse battery staple \r"] {
      expect reply_to_first_line(line).starts_with("ok hello ana.")
    }

    for line in ["login correct horse", "login correct  horse battery staple"] {
      expect reply_to_first_line(line) == "error that isn't anyone's token"
    }

    expect reply_to_first_line("login ") == "error the first line has to be: login TOKEN"
  })
}

test "a name that has a colon can have a token, in the JSON form of TOKENS" {
  with_machine(() => {
    start([`TOKENS={"a-token-for-the-doctor":"dr:who"}`])
    expect reply_to_first_line("login a-token-for-the-doctor").starts_with("ok hello dr:who.")
  })
}

test "the longest token that the server starts with can sign in" {
  with_machine(() => {
    token = "t".repeat(16_384)
    expect refusal_to_start("ana:{token}t").contains("TOKENS")
    start(["TOKENS=ana:{token}"])
    expect reply_to_first_line("login {token}").starts_with("ok hello ana.")
  })
}

// Returns what the server logs, which has to exit with code 2 before it listens.
fn refusal_to_start(tokens: Str) -> Text {
  before = checkpoint()
  start(["TOKENS={tokens}"])
  expect before.exit_codes() == [2] and before.output() == ""
  before.log_lines().join("\n")
}

test "the server doesn't start with a token whose name no member could have" {
  with_machine(() => {
    token = "correct horse battery staple"
    pair = each(
      "ana maria:{token}",
      "ana+ben:{token}",
      "{"a".repeat(65)}:{token}",
      "{token}:ana-has-them-backward",
    )
    message = refusal_to_start("op:{token_of("op")},{pair}")
    expect message.contains("TOKENS")
      and message.contains("no space, +, comma or control character")
    expect not message.contains(token) and not message.contains(token_of("op"))
  })
}

// What an operator might put in a token or in its name.
table Piece     | text: Str  | fits_a_name: Bool {
  word          | "Horse"    | true
  accent        | "É"        | true
  colon         | ":"        | true
  invisible     | "\u{200b}" | true
  space         | " "        | false
  two_spaces    | "  "       | false
  no_break      | "\u{a0}"   | false
  plus          | "+"        | false
  comma         | ","        | false
  control       | "\u{9b}"   | false
  right_to_left | "\u{202e}" | false
  replacement   | "\u{fffd}" | false
}

table NameLength | size: Int {
  short          | 0
  longest        | 64
  too_long       | 65
}

type Pieces = List<Piece> where it.size <= 3

// The pieces go between two letters, since TOKENS allows no space at an end. More letters then
// bring it up to `size` bytes.
fn spelled(pieces: [Piece], size: Int) -> Text {
  text = "a{pieces.map(piece => piece.text).join("")}z"
  text + "x".repeat(max(size - text.size, 0))
}

test "the server starts exactly when its token could sign in, and then it does" (
  name_pieces: Pieces,
  token_pieces: Pieces,
  name_length: NameLength,
  is_token_long: Bool,
) {
  name = spelled(name_pieces, name_length.size)
  token = spelled(token_pieces, if is_token_long { 16_384 } else { 16 })
  tokens = json.encode(Map.of_pairs([(token, name)]))
  with_machine(() => {
    if name.size <= 64 and name_pieces.all(piece => piece.fits_a_name) {
      start(["TOKENS={tokens}"])
      expect reply_to_first_line("login {token}").starts_with("ok hello ")
    } else {
      expect not refusal_to_start(tokens).contains(token)
    }
  })
}

test "a member who has been forgotten keeps a working token, and can't have a farewell" {
  with_club(["member ana ben"], () => {
    expect send("op", "forget member ben") == "ok forgotten"
    expect send("ben", "show") == "  member ana\nok 1 member, 0 accounts"
    expect send("op", "farewell ben") == "error ben isn't a member"
  })
}

test "a graduate's name can't be a member again until their token is off the server" {
  with_club(["member ana ben", "graduating ana"], () => {
    expect send("op", "farewell ana") == "ok ana has graduated"
    for ana in ["ana", "ANA"] {
      if ana == "ANA" { restart_with_tokens([ana, "ben", "op"]) }
      expect send("op", "member cleo ana")
        == "error ana has graduated, so take their token off the server first"
      expect send("op", "show") == "  member ben\nok 1 member, 0 accounts"
      expect reply_to_first_line("login {token_of(ana)}") == "error ana has graduated"
    }

    restart_with_tokens(["ben", "op"])
    expect send("op", "member cleo ana") == "ok noted"

    start(["TOKENS=ana:a-token-for-the-new-ana"])
    expect reply_to_first_line("login a-token-for-the-new-ana").starts_with("ok hello ana.")
    expect reply_to_first_line("login {token_of("ana")}") == "error that isn't anyone's token"
  })
}

test "someone who was locked out by a farewell can be let back in, even if everyone was" {
  with_club(["member ana op", "graduating ana op"], tokens: ["ana", "op"], () => {
    for name in ["ana", "op"] {
      expect send("op", "farewell {name}") == "ok {name} has graduated"
    }

    expect send("ana", "show") == "error ana has graduated"

    start([setting_for(["dev"])])
    sign_in("dev")
    expect send("dev", "member ana op") == "ok noted"

    restart_with_tokens(["ana", "op"])
    reconnect("ana")
    expect send("ana", "show") == "  member ana\n  member op\nok 2 members, 0 accounts"
  })
}

test "an account can't have a graduate's name, with or without their token, and is told why" {
  with_club(["member ana ben", "account bank", "graduating ana"], () => {
    expect send("op", "farewell ana") == "ok ana has graduated"
    if each(false, true) { restart_with_tokens(["ben", "op"]) }
    expect send("op", each("account ana", "rename bank to ana"))
      == "error ana has graduated, so an account can't have their name"
    expect send("op", "account ben") == "error ben is already a member"
  })
}

test "a graduate who never had a token can be a member again" {
  with_club(["member abe ben", "graduating abe"], () => {
    expect send("op", "farewell abe") == "ok abe has graduated"
    expect send("op", "member abe") == "ok noted"
  })
}

test "a member line that races with the farewell can't keep the graduate's token working" {
  with_club(["member ana ben", "graduating ana"], () => {
    (farewell, naming) = simulate(
      only: [],
      () => tasks.all(() => send("op", "farewell ana"), () => send("ben", "member ana")),
    )
    expect farewell == "ok ana has graduated"
    expect naming is "ok noted"
      | "error ana has graduated, so take their token off the server first"
    expect send("ana", "show") == "error ana has graduated"
  })
}

// Abe is first by name, but has no token.
const abe_and_ben_lines: List<Text> = [
  "member ana abe ben", "account domain", "holds ana domain", "graduating ana",
]

test "the checklist prefers a successor who has a token" {
  with_club(abe_and_ben_lines, () => {
    expect send("op", "checklist") == """
        1. ben gets into domain (ask ana), then types: confirm domain
        2. Once ben has confirmed, take ana off domain, then type: remove ana from domain
        3. Once nothing relies on ana, type: farewell ana
      ok 3 steps left
      """
  })
}

test "a holder is preferred even without a token, and is named until they have one" {
  with_club(abe_and_ben_lines + ["holds abe domain"], () => {
    steps = """
        1. abe gets into domain (with their own sign-in), then types: confirm domain
        2. Once abe has confirmed, take ana off domain, then type: remove ana from domain
        3. Once nothing relies on ana, type: farewell ana
      ok 3 steps left
      """
    expect send("op", "checklist")
      == "  No token yet, so they can't confirm until they have one: abe\n{steps}"

    restart_with_tokens(["ana", "ben", "op", "Abe"])
    expect send("op", "checklist") == steps
  })
}

test "successors without tokens are each named once, and aren't replaced by one who has a token" {
  lines: List<Text> = [
    "member ana abe eli",
    "account bank chat domain",
    "holds ana bank chat domain",
    "graduating ana",
  ]
  with_club(lines, () => {
    steps = send("op", "checklist")
    expect steps.lines()[..4] == [
      "  No token yet, so they can't confirm until they have one: abe, eli",
      "  1. abe gets into bank (ask ana), then types: confirm bank",
      "  2. eli gets into chat (ask ana), then types: confirm chat",
      "  3. abe gets into domain (ask ana), then types: confirm domain",
    ]
    expect steps.ends_with("\nok 7 steps left")

    expect send("op", "member ben") == "ok noted"
    expect send("op", "checklist") == steps
  })
}

// ## Vital accounts

test "a vital account waits for both confirmations, which survive a power failure" {
  with_club(vital_lines, () => {
    begin_handover("bank", steps: 6)
    expect send("op", "remove ana from bank") == "error ben has to confirm bank first"
    for _ in 0..2 {
      expect send("ben", "confirm bank") == "ok ben has confirmed access to bank"
    }

    expect send("op", "remove ana from bank") == "error cleo has to confirm bank first"
    expect send("op", "confirm bank")
      == "error only ben, its successor, and cleo, its deputy, can confirm bank"
    expect send("cleo", "confirm bank") == "ok cleo has confirmed access to bank"

    power_loss()
    start([])
    reconnect("op")
    steps = send("op", "checklist").lines().map(line => "{line}")
    expect steps[1]
      == "  2. ben and cleo have confirmed, so take ana off bank, then type: remove ana from bank"
    expect steps[4] == "ok 4 steps left"
    expect send("op", "remove ana from bank") == "ok bank no longer relies on ana"
  })
}

test "a removal that races with two confirmations succeeds only if it came after both" {
  with_club(vital_lines, () => {
    begin_handover("bank", steps: 6)
    replies = simulate(
      only: [],
      () => tasks.map(
        [("ana", "remove ana from bank"), ("ben", "confirm bank"), ("cleo", "confirm bank")],
        ((person, line)) => send(person, line),
      ),
    )
    expect replies[1..]
      == ["ok ben has confirmed access to bank", "ok cleo has confirmed access to bank"]
    if replies[0] == "ok bank no longer relies on ana" {
      expect holders("bank").sorted() == ["ben", "cleo"]
    } else {
      expect replies[0] is "error ben has to confirm bank first"
        | "error cleo has to confirm bank first"
      expect holders("bank").sorted() == ["ana", "ben", "cleo"]
    }

    expect holders("chat") == ["ana"]
  })
}

test "a member who is given both roles at once gets just one" {
  with_club(vital_lines, () => {
    begin_handover("bank", steps: 6)
    expect send("op", "member dev") == "ok noted"
    (successor, deputy) = simulate(
      only: [],
      () => tasks.all(() => send("ana", "successor bank dev"), () => send("op", "deputy bank dev")),
    )
    if successor == "ok dev is the successor for bank" {
      expect deputy == "error dev is already the successor for bank"
    } else {
      expect successor == "error dev is already the deputy for bank"
      expect deputy == "ok dev is the deputy for bank"
    }
  })
}

// ## Renaming

test "a deputy whose name is mended has a token, and the checklist can be followed to its end" {
  with_club(mistyped_lines, () => {
    expect send("op", "checklist")
      .starts_with("  No token yet, so they can't confirm until they have one: bne\n")
    expect send("op", "rename bne to ben") == "ok bne is now ben"
    steps = send("op", "checklist")
    expect steps == """
        1. cleo gets into bank (ask ana), then types: confirm bank
        2. ben gets into bank (ask ana), then types: confirm bank
        3. cleo gets into domian (ask ana), then types: confirm domian
        4. Once cleo and ben have confirmed, take ana off bank, then type: remove ana from bank
        5. Once cleo has confirmed, take ana off domian, then type: remove ana from domian
        6. Once nothing relies on ana, type: farewell ana
      ok 6 steps left
      """

    for at, person in ["cleo", "ben", "cleo", "op", "op", "op"] {
      expect send(person, command_in(steps.lines()[at])).starts_with("ok")
    }

    expect send("op", "checklist") == "ok nobody is graduating"
  })
}

test "a handover goes on under an account's new name, even after a power failure" {
  with_club(mistyped_lines, () => {
    _ = send("op", "checklist")
    expect send("op", "rename bne to ben") == "ok bne is now ben"
    expect send("cleo", "confirm bank") == "ok cleo has confirmed access to bank"
    expect send("op", "rename bank to treasury") == "ok bank is now treasury"

    power_loss()
    start([])
    for person in ["ben", "op"] { reconnect(person) }
    expect send("op", "show").contains("\n  vital treasury\n")
    expect send("op", "remove ana from treasury") == "error ben has to confirm treasury first"
    expect send("ben", "confirm bank") == "error bank isn't an account"
    expect send("ben", "confirm treasury") == "ok ben has confirmed access to treasury"
    expect send("op", "remove ana from treasury") == "ok treasury no longer relies on ana"
  })
}

test "a token whose name was changed acts for its member once they're renamed too" {
  with_club(mistyped_lines, () => {
    _ = send("op", "checklist")
    restart_with_tokens(["clio", "op"])
    sign_in("clio")
    expect send("clio", "confirm domian") == "error only cleo, its successor, can confirm domian"
    expect send("op", "checklist")
      .starts_with("  No token yet, so they can't confirm until they have one: bne, cleo\n")

    expect send("clio", "rename cleo to clio") == "ok cleo is now clio"
    expect send("clio", "confirm domian") == "ok clio has confirmed access to domian"
  })
}

test "no rename makes a graduate's token work again, even one that races with their farewell" {
  with_club(["member ana bne", "graduating ana"], () => {
    (farewell, renaming) = simulate(
      only: [],
      () => tasks.all(() => send("op", "farewell ana"), () => send("ben", "rename bne to ana")),
    )
    expect farewell == "ok ana has graduated"
    expect renaming is "error ana is already a member"
      | "error ana has graduated, so take their token off the server first"
    expect send("ben", "rename ana to zed") == "error ana has graduated"
    expect reply_to_first_line("login {token_of("ana")}") == "error ana has graduated"
  })
}

test "of two renames to one name, just one is accepted, and a confirmation meanwhile is kept" {
  with_club(mistyped_lines, () => {
    _ = send("op", "checklist")
    replies = simulate(
      only: [],
      () => tasks.map(
        [
          ("op", "rename domian to domain"),
          ("ana", "rename mailbox to domain"),
          ("cleo", "confirm domian"),
        ],
        ((person, line)) => send(person, line),
      ),
    )
    taken = "error domain is already an account"
    is_mended = replies[0] == "ok domian is now domain"
    expect replies[..2]
      == if is_mended { [replies[0], taken] } else { [taken, "ok mailbox is now domain"] }

    name = if is_mended { "domain" } else { "domian" }
    removal = send("op", "remove ana from {name}")
    if replies[2] == "ok cleo has confirmed access to domian" {
      expect removal == "ok {name} no longer relies on ana"
    } else {
      expect is_mended and replies[2] == "error domian isn't an account"
      expect removal == "error cleo has to confirm domain first"
    }
  })
}

// Each of these removes one row, adds one and changes another, and keeps the order of `show`.
test "whatever fails, a name changes everywhere or nowhere, and a rename that got ok is kept" {
  with_club(mistyped_lines, () => {
    (old_name, new_name) = each(("bne", "ben"), ("domian", "domain"))
    before = send("op", "show")
    reply = simulate(() => send("ana", "rename {old_name} to {new_name}"))

    reconnect("op")
    after = send("op", "show")
    if after == before {
      expect not reply.starts_with("ok")
    } else {
      expect after == before.replace(old_name, new_name)
      expect reply != "error that wasn't saved, so try again later"
    }
  })
}

fn token_refusal(name: Str) -> Text {
  "error {name} has a token, so change its name in TOKENS and restart first"
}

test "a deputy can't take the successor's place by renaming, whatever the case of her token's name" {
  with_club(bank_lines, () => {
    begin_handover("bank", steps: 4)
    cleo = each("cleo", "CLEO")
    restart_with_tokens(["ana", "ben", cleo, "op"])
    close("cleo")
    expect send("cleo", "login {token_of(cleo)}").contains("\nok hello cleo.")
    expect send("cleo", "confirm bank") == "ok cleo has confirmed access to bank"
    expect send("cleo", "rename cleo to x") == token_refusal("cleo")
    expect send("cleo", "rename ben to cleo") == "error cleo is already a member"
    expect send("cleo", "confirm bank") == "ok cleo has confirmed access to bank"
    expect send("cleo", "remove ana from bank") == "error ben has to confirm bank first"
  })
}

test "a graduate can't confirm for her successor by renaming" {
  with_club(bank_lines, () => {
    begin_handover("bank", steps: 4)
    expect send("ana", "rename ana to x") == token_refusal("ana")
    expect send("ana", "rename ben to ana") == "error ana is already a member"
    expect send("ana", "confirm bank")
      == "error only ben, its successor, and cleo, its deputy, can confirm bank"
  })
}

test "a graduate is renamed only after her token, so her farewell stops it" {
  with_club(bank_lines, () => {
    begin_handover("bank", steps: 4)
    shown = send("op", "show")
    expect send("op", "rename ana to anna") == token_refusal("ana")
    expect send("op", "show") == shown

    start(["{setting_for(["ben", "cleo", "op"])},anna:{token_of("ana")}"])
    reconnect("op")
    close("ana")
    expect send("ana", "login {token_of("ana")}").contains("\nok hello anna.")
    expect send("op", "rename ana to anna") == "ok ana is now anna"
    for person in ["ben", "cleo"] {
      reconnect(person)
      expect send(person, "confirm bank") == "ok {person} has confirmed access to bank"
    }

    expect send("op", "remove anna from bank") == "ok bank no longer relies on anna"
    expect send("op", "farewell anna") == "ok anna has graduated"
    expect send("ana", "show") == "error anna has graduated"
    expect reply_to_first_line("login {token_of("ana")}") == "error anna has graduated"
  })
}

test "a member can be renamed onto a token but not off it, and an account either way" {
  with_club(["member bne", "account op"], () => {
    expect send("op", "rename bne to ben") == "ok bne is now ben"
    expect send("op", "rename ben to bne") == token_refusal("ben")
    expect send("op", "rename op to ops") == "ok op is now ops"
    expect send("op", "rename ops to op") == "ok ops is now op"
  })
}

test "of two members without tokens, just one can be renamed onto a token, even at once" {
  with_club(bank_lines + ["member abe eli"], () => {
    expect send("op", "forget member ben cleo") == "ok forgotten"
    expect send("op", "successor bank abe") == "ok abe is the successor for bank"
    expect send("op", "deputy bank eli") == "ok eli is the deputy for bank"
    (first, second, confirmation) = simulate(
      only: [],
      () => tasks.all(
        () => send("op", "rename abe to ben"),
        () => send("ana", "rename eli to ben"),
        () => send("ben", "confirm bank"),
      ),
    )
    taken = "error ben is already a member"
    is_successor = first == "ok abe is now ben"
    expect (first, second)
      == if is_successor { (first, taken) } else { (taken, "ok eli is now ben") }
    expect confirmation.starts_with("ok") == send("op", "show").contains("holds ben bank")

    expect send("ben", "confirm bank") == "ok ben has confirmed access to bank"
    expect send("ben", "rename ben to x") == token_refusal("ben")
    expect send("op", "remove ana from bank")
      == "error {if is_successor { "eli" } else { "abe" }} has to confirm bank first"
  })
}
