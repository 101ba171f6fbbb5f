// Generated clubs and sessions, judged by a slow model that reads only what the console prints.
import ./club { Club }
import ./helpers { club_of, command_in, say }
import ./names { Name }
import ./risks { listing_count }

type Person = ana | ben | cleo | dev
type Thing = domain | mailbox | website | codes | bank

type Description =
  | holds(Person, Thing)
  | recover_with_one(Thing, Thing)
  | recover_with_two(Thing, Thing, Thing)
  | recover_in_person(Thing, Person, Thing)
  | recover_by_people(Thing, Person, Person)
  | graduating(Person)
  | vital(Thing)

fn Description.line(self) -> Text {
  match self {
    :holds(person, thing) => "holds {person.name} {thing.name}"
    :recover_with_one(thing, need) => "recover {thing.name} with {need.name}"
    :recover_with_two(thing, a, b) => "recover {thing.name} with {a.name} + {b.name}"
    :recover_in_person(thing, a, b) => "recover {thing.name} with {a.name} + {b.name}"
    :recover_by_people(thing, a, b) => "recover {thing.name} with {a.name} + {b.name}"
    :graduating(person) => "graduating {person.name}"
    :vital(thing) => "vital {thing.name}"
  }
}

// Each person has a token, unless they're in `tokenless`. So does op, who isn't a member.
fn ask(edit club: Club, line: Str, user: Name = "op", tokenless: [Name] = []) -> Text {
  tokens = as_names(Person.all).filter(name => not tokenless.has(name))
  say(edit club, line, user, tokens + ["op"])
}

fn as_names(people: [Person]) -> List<Name> { people.map(person => Name(person.name)) }

// Everyone is a member, and those in `first` are entered before the rest.
fn described(descriptions: [Description], first: [Person] = []) -> Club {
  members = (first + Person.all).map(person => person.name).join(" ")
  var club = club_of(["member {members}", "account domain mailbox website codes bank"])
  _ = ask(edit club, "graduating ana")

  // The limit on recoveries may refuse one, and the model then doesn't see it either.
  for description in descriptions { _ = ask(edit club, description.line()) }
  club
}

// ## The model

// Having all of `needs` gives `account`. A holder is a rule with one need.
data Rule { account: Text, needs: List<Text> }
data Holding { member: Text, account: Text }

data Model {
  members: List<Text> = [],
  graduating: List<Text> = [],
  vital: List<Text> = [],
  holdings: List<Holding> = [],
  recoveries: List<Rule> = [],
  rules: List<Rule> = [],
}

fn model_of(edit club: Club) -> Model {
  var model = Model {}
  for line in ask(edit club, "show").lines() {
    words = line.words().map(word => "{word}")
    match line.words().list() {
      ["member", name] => model.members.push(name)
      ["graduating", name] => model.graduating.push(name)
      ["vital", account] => model.vital.push(account)
      ["holds", name, account] => {
        model.holdings.push(Holding { member: name, account })
        model.rules.push(Rule { account, needs: [name] })
      }
      ["recover", account, ..] => {
        recovery = Rule { account, needs: words[3..].filter(word => word != "+") }
        model.recoveries.push(recovery)
        model.rules.push(recovery)
      }
      else => {}
    }
  }

  model
}

// An account is out of reach if it's in some group that no rule leads into from outside. This tries
// every group, where the real code searches forward.
fn Model.reach(self, people: [Text]) -> List<Thing> {
  var reached = copy Thing.all[..]
  for bits in 0..32 {
    group = Thing.all.filter(thing => ((bits >> Int(thing)) & 1) == 1).map(thing => "{thing.name}")
    can_enter = @rules.any(rule => {
      group.has(rule.account) and rule.needs.all(need => {
        if Thing.from_name(need) is none { people.has(need) } else { not group.has(need) }
      })
    })

    if not can_enter { reached.retain(thing => not group.has(thing.name)) }
  }

  reached
}

fn Model.reach_today(self) -> List<Thing> { @reach(@members) }

fn Model.reach_afterward(self) -> List<Thing> { @reach(@staying()) }

fn Model.staying(self) -> List<Text> { @members.filter(member => not @graduating.has(member)) }

fn names_of(things: [Thing]) -> List<Text> { things.map(thing => "{thing.name}") }

// Returns the accounts that recovering this one could call on, directly or by way of others, if
// only those in `among` are counted.
fn Model.depends_on(self, account: Text, among: [Text]) -> Set<Text> {
  var needs = Set<Text>()
  for _ in among {
    for rule in @rules {
      if rule.account == account or needs.has(rule.account) {
        needs.extend(rule.needs.filter(need => among.has(need)))
      }
    }
  }

  needs
}

// A circle is all the lost accounts that depend on one another. Each is sorted, and so is the list.
fn Model.circles(self, lost: [Text]) -> List<List<Text>> {
  circles = lost.map(account => {
    @depends_on(account, lost).keys().filter(need => @depends_on(need, lost).has(account)).sorted()
  })

  Set.of(circles.filter(circle => not circle.is_empty())).keys().sorted()
}

// Whether the people could open each of these recoveries' accounts, with only those that they hold
// and these recoveries.
fn Model.can_follow(self, recoveries: [Rule], people: [Text]) -> Bool {
  holdings = @holdings.map(holding => Rule { account: holding.account, needs: [holding.member] })
  opened = names_of(Model { rules: holdings + recoveries }.reach(people))
  recoveries.all(rule => @rules.has(rule) and opened.has(rule.account))
}

fn Model.holders_of(self, account: Text) -> List<Text> {
  @holdings.filter(holding => holding.account == account).map(holding => holding.member)
}

type Job = successor | deputy

// Who has each job for each account.
type Jobs = Map<(Text, Job), Text>

// The console names the successor when anyone else tries to confirm. The deputy is whoever else
// could confirm.
fn jobs_of(edit club: Club) -> Jobs {
  var jobs = Jobs()
  for account in names_of(Thing.all) {
    reply = ask(edit club, "confirm {account}")
    if reply.strip_prefix("error only ") is some(rest) {
      jobs[(account, :successor)] = rest.cut(',').0
    }

    for person in Person.all {
      if jobs.get((account, :successor)) == person.name { continue }
      var trial = copy club
      if ask(edit trial, "confirm {account}", user: person.name).starts_with("ok") {
        expect not jobs.has((account, :deputy))
        jobs[(account, :deputy)] = person.name
      }
    }
  }

  jobs
}

fn Model.jobs_for(self, account: Text) -> List<Job> {
  if @vital.has(account) { [:successor, :deputy] } else { [:successor] }
}

fn Model.relies_on(self, account: Text, members: [Text]) -> Bool {
  @rules.any(rule => rule.account == account and rule.needs.any(need => members.has(need)))
}

// The accounts that have a way in and rely on a graduate, in order of name.
fn Model.to_confirm(self) -> List<Text> {
  names_of(@reach_today()).filter(account => @relies_on(account, @graduating)).sorted()
}

// Whether too few are staying for there to be a checklist, in which case it has to say so.
fn is_checklist_refused(edit club: Club) -> Bool {
  model = model_of(edit club)
  needing_two = model.to_confirm().filter(account => model.vital.has(account))
  if model.staying().is_empty() and not model.to_confirm().is_empty() {
    expect ask(edit club, "checklist").starts_with("error nobody is staying")
  } else if model.staying().size == 1 and needing_two.first() is some(account) {
    expect ask(edit club, "checklist")
      == "error {account} is vital, so it needs two members who are staying"
  } else {
    return false
  }

  true
}

// Narrows down those who are staying by each part of the rule in turn.
fn Model.next_choice(self, account: Text, jobs: Jobs, tokenless: [Name]) -> Text {
  var candidates = @staying().filter(member => not has_a_job(jobs, member, account))
  holders = candidates.filter(member => @holdings.has(Holding { member, account }))
  if not holders.is_empty() { candidates = holders }

  with_tokens = candidates.filter(member => not tokenless.any(name => name == member))
  if not with_tokens.is_empty() { candidates = with_tokens }

  counts = candidates.map(member => @accounts_of(member, jobs).size)
  candidates.retain(member => @accounts_of(member, jobs).size == counts.min())
  candidates.sorted()[0]
}

fn has_a_job(jobs: Jobs, member: Text, account: Text) -> Bool {
  Job.all.any(job => jobs.get((account, job)) == member)
}

fn Model.accounts_of(self, member: Text, jobs: Jobs) -> List<Thing> {
  Thing.all.filter(thing => {
    @holdings.has(Holding { member, account: thing.name }) or has_a_job(jobs, member, thing.name)
  })
}

// ## The tests

test "a rehearsal prints what the model finds, and changes nothing" (
  descriptions: List<Description>,
) {
  var club = described(descriptions)
  before = copy club
  model = model_of(edit club)
  report = ask(edit club, "rehearse")
  for thing in Thing.all {
    name = thing.name
    is_safe = report.contains("kept    {name}:") or report.contains("regain  {name}:")
    expect is_safe == model.reach_afterward().has(thing)
    expect report.contains("LOST    {name}") == not is_safe
    expect report.contains("LOST    {name} (already)") == not model.reach_today().has(thing)
  }

  expect club == before
}

// Returns the words of each line that begins with this one, without their punctuation.
fn lines_of(report: Str, first: Str) -> List<List<Text>> {
  report.lines().map(line => words_of(line)).filter(words => words[0] == first)
}

fn words_of(line: Str) -> List<Text> {
  line.words().map(word => "{word.trim_chars(punctuation)}").filter(word => not word.is_empty())
}

const punctuation = ascii_set(":,+()")

// Drawing these on their own makes chains and circles common.
fn as_recoveries(links: [(Thing, Thing)]) -> List<Description> {
  links.map(((thing, need)) => Description.recover_with_one(thing, need))
}

// Short lists leave some accounts out of each circle, and some of them lost.
type Few<T> = List<T> where it.size <= 6

test "a rehearsal names the model's circles and holders, and recoveries that work" (
  links: Few<(Thing, Thing)>,
  descriptions: List<Description>,
  absent: Person,
) {
  var club = described(as_recoveries(links) + descriptions)
  model = model_of(edit club)
  people = model.staying().filter(member => member != absent.name)
  report = ask(edit club, "rehearse {absent.name}")

  safe = names_of(model.reach(people))
  lost = names_of(Thing.all).filter(account => not safe.has(account))
  circles = lines_of(report, "CIRCLE").map(words => words.filter(word => lost.has(word)))
  expect circles.sorted() == model.circles(lost)

  kept = lines_of(report, "kept")
  for words in kept {
    expect words[4..] == model.holders_of(words[1]).filter(holder => people.has(holder))
  }

  regained = lines_of(report, "regain").map(words => Rule { account: words[1], needs: words[5..] })
  expect model.can_follow(regained, people)
  expect regained.all(rule => not model.holders_of(rule.account).any(holder => people.has(holder)))
  expect (kept.map(words => words[1]) + regained.map(rule => rule.account)).sorted()
    == safe.sorted()
}

test "a circle is said to need itself exactly when no help from outside would open it" (
  links: Few<(Thing, Thing)>,
  descriptions: Few<Description>,
) {
  var club = described(as_recoveries(links) + descriptions)
  model = model_of(edit club)
  for words in lines_of(ask(edit club, "rehearse"), "CIRCLE") {
    circle = words.filter(word => Thing.from_name(word) is not none)

    // Nobody holds the circle's accounts, but everyone is here and has all the others.
    others = names_of(Thing.all).filter(account => not circle.has(account))
    helped = Model { rules: model.recoveries + others.map(account => Rule { account, needs: [] }) }
    stays_shut = not names_of(helped.reach(model.members)).any(account => circle.has(account))
    expect words.has("recovering") == stays_shut
  }
}

fn Model.with_marks(self, things: [Thing]) -> Text {
  names_of(things)
    .sorted()
    .map(account => if @vital.has(account) { "{account} (vital)" } else { account })
    .join(", ")
}

test "risks prints what the model loses without each member in turn, and changes nothing" (
  first: List<Person>,
  links: Few<(Thing, Thing)>,
  holdings: Few<(Person, Thing)>,
  descriptions: List<Description>,
) {
  var club = described(as_recoveries(links) + as_descriptions(holdings) + descriptions, first)
  before = copy club
  model = model_of(edit club)
  safe = model.reach_afterward()
  lost = Thing.all.filter(thing => not safe.has(thing))
  var expected = if lost.is_empty() { "" } else { "  Lost anyway: {model.with_marks(lost)}\n" }

  var at_risk = List<Text>()
  for length in reverse 1..=safe.size {
    for member in model.staying().sorted() {
      still_safe = model.reach(model.staying().filter(other => other != member))
      resting = safe.filter(thing => not still_safe.has(thing))
      if resting.size != length { continue }
      expected.add("  Without {member}: {model.with_marks(resting)}\n")
      at_risk.extend(names_of(resting))
    }
  }

  expect listing_count(club) == at_risk.size
  expected.add("ok {Set.of(at_risk).size} of 5 accounts would rest on one member")
  expect ask(edit club, "risks") == expected and club == before
}

// Does what a line of the checklist says, as the person that it names, or else as `user`.
fn follow(edit club: Club, item: Str, user: Name = "op") -> Text {
  command = command_in(item)
  if not command.starts_with("confirm") { return ask(edit club, command, user) }
  ask(edit club, command, user: item.words().list()[1])
}

fn checklist_of(edit club: Club, user: Name = "op", tokenless: [Name] = []) -> List<Text> {
  ask(edit club, "checklist", user, tokenless)
    .lines()
    .filter(line => line.trim()[0].is_digit())
    .map(line => "{line}")
}

type Move =
  | describe(Description)
  | forget(Description)
  | follow_item(u8)
  | choose(Job, Thing, Person)
  | confirm(Person, Thing)
  | remove(Person, Thing)
  | farewell(Person)
  | swap_people(Person, Person)
  | swap_things(Thing, Thing)

// Three renames leave only names that the model knows, but in another order.
fn swap_names(edit club: Club, first: Str, second: Str) {
  if first == second or [first, second].any(name => is_gone(edit club, name)) { return }
  for (old_name, new_name) in [(first, "spare"), (second, first), ("spare", second)] {
    expect ask(edit club, "rename {old_name} to {new_name}", tokenless: [Name(old_name)])
      == "ok {old_name} is now {new_name}"
  }
}

fn is_gone(edit club: Club, name: Str) -> Bool {
  not words_of(ask(edit club, "show")).any(word => word == name)
}

fn play(edit club: Club, move: Move) {
  _ = match move {
    :describe(description) => ask(edit club, description.line())
    :forget(description) => ask(edit club, "forget {description.line()}")
    :follow_item(number) => {
      items = checklist_of(edit club)
      if items.is_empty() { return }
      follow(edit club, items[Int(number) % items.size])
    }
    :choose(job, thing, person) => ask(edit club, "{job.name} {thing.name} {person.name}")
    :confirm(person, thing) => ask(edit club, "confirm {thing.name}", user: person.name)
    :remove(person, thing) => ask(edit club, "remove {person.name} from {thing.name}")
    :farewell(person) => ask(edit club, "farewell {person.name}")
    :swap_people(first, second) => return swap_names(edit club, first.name, second.name)
    :swap_things(first, second) => return swap_names(edit club, first.name, second.name)
  }
}

fn expect_nothing_lost(before: Model, after: Model) {
  expect before.reach_today().all(thing => after.reach_today().has(thing))
  expect before.reach_afterward().all(thing => after.reach_afterward().has(thing))
}

test "steps in any order lose nothing, and the checklist then finishes the handover" (
  descriptions: List<Description>,
  moves: List<Move>,
) {
  var club = described(descriptions)
  for move in moves {
    before = model_of(edit club)
    play(edit club, move)
    match move {
      :describe(_) | :forget(_) => {}
      :swap_things(_, _) => {}  // The tests of renaming follow each account to its new name.
      else => expect_nothing_lost(before, model_of(edit club))
    }
  }

  start = model_of(edit club)
  staying = start.staying()
  if is_checklist_refused(edit club) { return }

  for item in checklist_of(edit club) {
    before = model_of(edit club)
    expect follow(edit club, item).starts_with("ok")
    expect_nothing_lost(before, model_of(edit club))
  }

  end = model_of(edit club)
  expect end.members == staying
  expect end.reach_today() == start.reach_today()
  expect end.rules.all(rule => not rule.needs.any(need => start.graduating.has(need)))
  expect ask(edit club, "checklist") == "ok nobody is graduating"
}

test "whoever asks for the checklist can follow it to its end" (
  graduates: Few<Person>,
  descriptions: Few<Description>,
  user: Person,
) {
  var club = described(graduates.map(person => Description.graduating(person)) + descriptions)
  if model_of(edit club).staying().is_empty() or is_checklist_refused(edit club) { return }

  for item in checklist_of(edit club, user.name) {
    expect follow(edit club, item, user.name).starts_with("ok")
  }

  expect ask(edit club, "checklist") == "ok nobody is graduating"
}

test "a checklist that's followed backward loses nothing either" (descriptions: List<Description>) {
  var club = described(descriptions)
  for item in checklist_of(edit club).reversed() {
    before = model_of(edit club)
    _ = follow(edit club, item)
    expect_nothing_lost(before, model_of(edit club))
  }
}

// Expects that no account comes before one that could recover it, unless they're in a circle.
fn expect_needs_first(model: Model, accounts: [Text]) {
  all = names_of(Thing.all)
  for at, account in accounts {
    for later in accounts[at + 1..] {
      if model.depends_on(account, all).has(later) {
        expect model.depends_on(later, all).has(account)
      }
    }
  }
}

test "the checklist lists just the steps that are needed, with each account after its needs" (
  links: Few<(Thing, Thing)>,
  held: Few<Thing>,
  descriptions: Few<Description>,
) {
  holdings = held.map(thing => Description.holds(:ana, thing))
  var club = described(as_recoveries(links) + holdings + descriptions)
  model = model_of(edit club)
  if is_checklist_refused(edit club) { return }

  items = checklist_of(edit club)
  commands = items.map(item => words_of(command_in(item)))
  confirmed = commands.filter(words => words[0] == "confirm").map(words => words[1])
  removed = commands.filter(words => words[0] == "remove").map(words => words[words.size - 1])
  verbs: List<Text> = ["confirm", "remove", "farewell"]
  expect commands.map(words => verbs.find(words[0]) else panic("an unknown step")).is_sorted()
  expect commands[confirmed.size + removed.size..].map(words => words[1]) == model.graduating

  handed_over = names_of(Thing.all).filter(account => model.relies_on(account, model.graduating))
  expect removed.sorted() == handed_over.sorted()
  reachable = removed.filter(account => names_of(model.reach_today()).has(account))
  expect confirmed == reachable.flat_map(account => model.jobs_for(account).map(_ => account))
  expect_needs_first(model, removed)

  // Even in a circle, a successor is never sent to an account that has yet to be confirmed.
  for at, account in confirmed {
    words = words_of(items[at].cut_text(", then").0)
    if words[5] != "recover" { continue }
    needs = words[8..]
    expect model.rules.has(Rule { account, needs })
    expect needs.all(need => model.members.has(need) or names_of(model.reach_today()).has(need))
    expect not needs.any(need => confirmed[at..].has(need))
  }
}

// Drawing holdings on their own makes shared accounts, and so ties, common.
fn as_descriptions(holdings: [(Person, Thing)]) -> List<Description> {
  holdings.map(((person, thing)) => Description.holds(person, thing))
}

fn as_marks(things: [Thing]) -> List<Description> { things.map(thing => Description.vital(thing)) }

test "the checklist keeps those who were chosen, and chooses the rest by the rule" (
  first: List<Person>,
  marked: Few<Thing>,
  holdings: List<(Person, Thing)>,
  descriptions: List<Description>,
  moves: List<Move>,
  without_tokens: Few<Person>,
) {
  var club = described(as_marks(marked) + as_descriptions(holdings) + descriptions, first)
  for move in moves { play(edit club, move) }

  // Everyone had a token during the moves.
  tokenless = as_names(without_tokens)
  model = model_of(edit club)
  var jobs = jobs_of(edit club)
  steps = checklist_of(edit club, tokenless: tokenless).filter_map(item => {
    [_, member, "gets", "into", account, ..] = item.words().list() else return none
    Holding { member, account }
  })

  for group in steps.chunks_by(step => step.account) {
    account = group[0].account
    for job in model.jobs_for(account) {
      if not jobs.has((account, job)) {
        jobs[(account, job)] = model.next_choice(account, jobs, tokenless)
      }
    }

    // Anyone who has confirmed already has no step.
    members = group.map(step => step.member)
    chosen = model.jobs_for(account).map(job => jobs[(account, job)])
    expect members == chosen.filter(member => members.has(member))
  }

  expect jobs_of(edit club) == jobs
}

test "the checklist names just the people who need a token for it to be finished" (
  marked: Few<Thing>,
  holdings: List<(Person, Thing)>,
  descriptions: Few<Description>,
  moves: Few<Move>,
  without_tokens: Few<Person>,
) {
  var club = described(as_marks(marked) + as_descriptions(holdings) + descriptions)
  for move in moves { play(edit club, move) }
  if is_checklist_refused(edit club) { return }

  tokenless = as_names(without_tokens)
  reply = ask(edit club, "checklist", tokenless: tokenless)
  var stalled_on = Set<Text>()
  for item in checklist_of(edit club, tokenless: tokenless) {
    typist = if item.contains("then types:") { item.words().list()[1] } else { "op" }
    if tokenless.any(name => name == typist) { stalled_on.add(typist) }
    expect follow(edit club, item).starts_with("ok")
  }

  expect ask(edit club, "checklist") == "ok nobody is graduating"
  names = stalled_on.keys().sorted().join(", ")
  if names.is_empty() {
    expect not reply.contains("No token yet")
  } else {
    expect reply.contains(
      "  No token yet, so they can't confirm until they have one: {names}\n  1. "
    )
  }
}

// The vital accounts that losing one of those who are staying would lose, in order of name.
fn Model.vital_on_one_member(self) -> List<Text> {
  without_each = @staying().map(member => @reach(@staying().filter(other => other != member)))
  resting = @reach_afterward().filter(thing => without_each.any(reach => not reach.has(thing)))
  names_of(resting).filter(account => @vital.has(account)).sorted()
}

test "the checklist ends by naming just the vital accounts that following it leaves with one member" (
  marked: Few<Thing>,
  links: Few<(Thing, Thing)>,
  holdings: Few<(Person, Thing)>,
  descriptions: Few<Description>,
  moves: Few<Move>,
) {
  var club =
    described(as_marks(marked) + as_recoveries(links) + as_descriptions(holdings) + descriptions)
  for move in moves { play(edit club, move) }
  if is_checklist_refused(edit club) { return }

  lines = ask(edit club, "checklist").lines().map(line => "{line}")
  items = checklist_of(edit club)
  for item in items { expect follow(edit club, item).starts_with("ok") }

  names = model_of(edit club).vital_on_one_member().join(", ")
  ending = lines[..lines.size - 1].filter(line => not line.starts_with("  No "))
  if items.is_empty() or names.is_empty() {
    expect ending == items
  } else {
    expect ending
      == items + ["  Vital, but would still rest on one member after these steps: {names}"]
  }
}

// What the moves so far should have left of the jobs and their confirmations. It's worked out from
// what was typed, and never read from the club.
data Ledger { jobs: Jobs = Jobs(), confirmed: List<Holding> = [] }

fn Ledger.waits_for(self, model: Model, account: Text) -> Text? {
  for job in model.jobs_for(account) {
    member = @jobs.get((account, job)) else return "a {job.name}"
    if not @confirmed.has(Holding { member, account }) { return member }
  }

  none
}

fn Ledger.drop_what_has_ended(edit self, model: Model) {
  @jobs.retain(((account, job), member) => {
    model.staying().has(member)
      and model.relies_on(account, model.graduating)
      and model.jobs_for(account).has(job)
  })

  @confirmed.retain(holding => {
    model.holdings.has(holding) and has_a_job(@jobs, holding.member, holding.account)
  })
}

// These are all about the bank, so that they often follow on from one another.
type BankMove =
  | choose(Job, Person)
  | confirm(Person)
  | choose_and_confirm(Job, Person)
  | remove(Person)
  | say(BankFact)
  | forget(BankFact)

type BankFact = vital | holds(Person) | recovers(Person) | graduating(Person)

fn BankFact.line(self) -> Text {
  match self {
    :vital => "vital bank"
    :holds(person) => "holds {person.name} bank"
    :recovers(person) => "recover bank with {person.name} + codes"
    :graduating(person) => "graduating {person.name}"
  }
}

fn Ledger.play(edit self, edit club: Club, move: BankMove) {
  model = model_of(edit club)
  match move {
    :choose(job, person) => {
      member = "{person.name}"
      is_theirs = @jobs.get(("bank", job)) == member
      is_allowed = model.staying().has(member)
        and model.relies_on("bank", model.graduating)
        and model.jobs_for("bank").has(job)
        and (is_theirs or not has_a_job(@jobs, member, "bank"))
      expect ask(edit club, "{job.name} bank {member}").starts_with("ok") == is_allowed
      if is_allowed { @jobs[("bank", job)] = member }
    }
    :confirm(person) => {
      is_allowed = has_a_job(@jobs, person.name, "bank")
      expect ask(edit club, "confirm bank", user: person.name).starts_with("ok") == is_allowed
      if is_allowed {
        @confirmed.push_unique(Holding { member: person.name, account: "bank" })
      }
    }
    :choose_and_confirm(job, person) => {
      @play(edit club, :choose(job, person))
      @play(edit club, :confirm(person))
    }
    :remove(person) => {
      member = "{person.name}"
      if not model.graduating.has(member) or not model.relies_on("bank", [member]) { return }
      reply = ask(edit club, "remove {member} from bank")
      if model.reach_today().has(:bank) and @waits_for(model, "bank") is some(awaited) {
        expect reply == "error {awaited} has to confirm bank first"
      } else {
        expect reply == "ok bank no longer relies on {member}"
      }
    }
    :say(fact) => _ = ask(edit club, fact.line())
    :forget(fact) => _ = ask(edit club, "forget {fact.line()}")
  }

  @drop_what_has_ended(model_of(edit club))
}

test "a graduate comes off an account exactly when those it waits for have each confirmed" (
  is_held: Bool,
  are_codes_held: Bool,
  moves: List<BankMove>,
) {
  var club = described([:vital(:bank), :recover_in_person(:bank, :ana, :codes)])
  if is_held { _ = ask(edit club, "holds ana bank") }
  if are_codes_held { _ = ask(edit club, "holds dev codes") }
  var ledger = Ledger {}
  for move in moves {
    ledger.play(edit club, move)
    expect jobs_of(edit club) == ledger.jobs

    // Try each removal on a copy, so that the handover can go on.
    for person in Person.all {
      var trial = copy club, trial_ledger = copy ledger
      trial_ledger.play(edit trial, :remove(person))
    }
  }
}

test "nobody gains or loses an account by the order in which members and holders were entered" (
  first: List<Person>,
  holdings: List<(Person, Thing)>,
  descriptions: List<Description>,
) {
  var club = described(as_descriptions(holdings) + descriptions)
  var reordered = described(as_descriptions(holdings.reversed()) + descriptions, first)
  _ = ask(edit club, "checklist")
  _ = ask(edit reordered, "checklist")
  expect jobs_of(edit reordered) == jobs_of(edit club)
}

// One sorts before all the model's names, one among them and one after.
type Newcomer = abe | cal | zed

type Named = person(Person) | thing(Thing)

fn Named.name(self) -> Text {
  match self {
    :person(person) => person.name
    :thing(thing) => thing.name
  }
}

// A reply's words, with no regard for the order of its lines or of the names within one.
fn gist(reply: Str) -> List<List<Text>> {
  reply.lines().map(line => words_of(line).sorted()).sorted()
}

test "a rename changes a name and nothing else, and renaming it back restores the club" (
  links: Few<(Thing, Thing)>,
  descriptions: List<Description>,
  moves: List<Move>,
  named: Named,
  newcomer: Newcomer,
) {
  var club = described(as_recoveries(links) + descriptions)
  for move in moves { play(edit club, move) }
  (old_name, new_name) = (named.name(), newcomer.name)
  var renamed = copy club
  reply = ask(edit renamed, "rename {old_name} to {new_name}", tokenless: [Name(old_name)])
  if is_gone(edit club, old_name) {
    expect reply == "error {old_name} has graduated"
    return
  }

  expect reply == "ok {old_name} is now {new_name}" and is_gone(edit renamed, old_name)

  // The refusals of `confirm` and `remove` show who has each role, and who has yet to confirm.
  probes = names_of(Thing.all).flat_map(thing => ["confirm {thing}", "remove ana from {thing}"])
  for line in probes
      + ["show", "risks", "rehearse"]
      + Person.all.map(one => "rehearse {one.name}") {
    var before = copy club, after = copy renamed
    expect gist(ask(edit after, line.replace(old_name, new_name)))
      == gist(ask(edit before, line).replace(old_name, new_name))
  }

  // Each line of `show` is as it would be if it had been typed with the new name.
  shown = ask(edit renamed, "show").lines()
  var retyped = club_of(shown[..shown.size - 1])
  expect ask(edit retyped, "show").lines() == shown

  _ = ask(edit renamed, "rename {new_name} to {old_name}")
  expect renamed == club
}

test "any words at all get a reply" (words: List<Text>, verb: u8) {
  var club = described([])
  verbs = ask(edit club, "help").lines().map(line => "{line.words().list()[0]}")
  reply = ask(edit club, "{verbs[Int(verb) % verbs.size]} {words.join(" ")}").lines()
  expect reply.count(line => not line.starts_with("  ")) == 1
}
