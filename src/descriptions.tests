// Generated lines, judged by what was typed. The model in model.tests begins from what `show`
// prints, so it can't tell if a line was recorded wrongly.
import ./club { Club }
import ./helpers { club_of, say }

type Person = ana | ben | cleo
type Thing = domain | mailbox | website
type Newcomer = dev | eve | wiki

// These may repeat a name.
type Several<T> = List<T> where 1 <= it.size <= 4

type Need = person(Person) | thing(Thing)

type Line =
  | member(Several<Newcomer>)
  | account(Several<Newcomer>)
  | graduating(Several<Person>)
  | holds(Person, Several<Thing>)
  | recover(Thing, Several<Need>)
  | vital(Several<Thing>)

fn Need.name(self) -> Text {
  match self {
    :person(person) => person.name
    :thing(thing) => thing.name
  }
}

fn Line.typed(self) -> Text {
  match self {
    :member(names) => "member {names.map(newcomer => newcomer.name).join(" ")}"
    :account(names) => "account {names.map(newcomer => newcomer.name).join(" ")}"
    :graduating(people) => "graduating {people.map(person => person.name).join(" ")}"
    :holds(person, things) => "holds {person.name} {things.map(thing => thing.name).join(" ")}"
    :recover(thing, needs) => "recover {thing.name} with {needs.map(need => need.name()).join("+")}"
    :vital(things) => "vital {things.map(thing => thing.name).join(" ")}"
  }
}

// The lines that `show` should print for it.
fn Line.facts(self) -> List<Text> {
  match self {
    :member(names) => names.map(newcomer => "member {newcomer.name}")
    :account(names) => names.map(newcomer => "account {newcomer.name}")
    :graduating(people) => people.map(person => "graduating {person.name}")
    :holds(person, things) => things.map(thing => "holds {person.name} {thing.name}")
    :vital(things) => things.map(thing => "vital {thing.name}")
    :recover(thing, needs) => {
      in_order =
        Person.all.map(person => Need.person(person)) + Thing.all.map(other => Need.thing(other))
      names = in_order.filter(need => needs.has(need)).map(need => need.name())
      ["recover {thing.name} with {names.join(" + ")}"]
    }
  }
}

fn shown(edit club: Club) -> List<Text> {
  lines = say(edit club, "show").lines().filter(line => line.starts_with(" "))
  lines.map(line => "{line.trim()}").sorted()
}

// Whether it gives a graduate a holding or a place in a recovery, which only the checklist takes.
fn Line.ties_a_graduate(self, facts: [Text]) -> Bool {
  Person.all.any(person => {
    facts.has("graduating {person.name}") and match self {
      :holds(holder, _) => holder == person
      :recover(_, needs) => needs.has(:person(person))
      :member(_) | :account(_) | :graduating(_) | :vital(_) => false
    }
  })
}

// Whether it gives a member's name to an account, or the other way around.
fn Line.clashes(self, facts: [Text]) -> Bool {
  match self {
    :member(names) => names.any(newcomer => facts.has("account {newcomer.name}"))
    :account(names) => names.any(newcomer => facts.has("member {newcomer.name}"))
    :graduating(_) | :holds(_, _) | :recover(_, _) | :vital(_) => false
  }
}

// Ten lines can't pass the limit on recoveries.
type Session = List<Line> where it.size <= 10

test "a line records just what it says, and forgetting it takes back just that" (lines: Session) {
  var club = club_of(["member ana ben cleo", "account domain mailbox website"])
  for line in lines {
    before = shown(edit club)
    if line.clashes(before) {
      expect say(edit club, line.typed()).starts_with("error") and shown(edit club) == before
      continue
    }

    expect say(edit club, line.typed()) == "ok noted"
    after = Set.of(before + line.facts()).keys().sorted()
    expect shown(edit club) == after

    var corrected = copy club
    reply = say(edit corrected, "forget {line.typed()}")
    if line.ties_a_graduate(after) {
      expect reply.contains("is graduating, so follow the checklist")
    } else {
      expect reply.ends_with("ok forgotten")
      expect shown(edit corrected) == after.filter(fact => not line.facts().has(fact))
    }
  }
}
