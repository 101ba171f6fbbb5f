// Finds the accounts that would rest on one member once the graduates have gone.
import bitset { BitSet }
import ./accounts { Account, Recovery }
import ./club { Club }
import ./names { Name }
import ./rehearsal { rehearse }

// What losing this member would lose, in order of name.
pub data Risk { member: Name, accounts: List<Name> }

// The longest lists come first, and members who have none are left out.
pub data Risks { lost_anyway: List<Name>, by_member: List<Risk> }

pub fn risks_of(club: Club) -> Risks {
  plain = rehearse(club, [])
  needed = people_needed(club.accounts, plain.remaining)
  names = club.accounts.keys().sorted()
  safe = names.filter(name => plain.fates[name].is_safe())
  var by_member = List<Risk>()
  for at, member in plain.remaining.keys() {
    accounts = safe.filter(name => needed[name].has(at))
    if not accounts.is_empty() { by_member.push(Risk { member, accounts }) }
  }

  by_member.sort_by(risk => (-risk.accounts.size, risk.member))
  Risks { lost_anyway: names.filter(name => not plain.fates[name].is_safe()), by_member }
}

// How many times an account would be listed under a member, which can be far more than the names
// that the club holds. Counting them takes little memory.
pub fn listing_count(club: Club) -> Int {
  plain = rehearse(club, [])
  people_needed(club.accounts, plain.remaining)
    .map((name, needed) => if plain.fates[name].is_safe() { needed.count() } else { 0 })
    .sum()
}

// Returns, for each account, the positions in `people` of those without whom the rest would have no
// way in. A search without each person in turn would be too slow for the largest club, so this runs
// them all at once, with a bit for each.
fn people_needed(accounts: Map<Name, Account>, people: Set<Name>) -> Map<Name, BitSet> {
  var needed = Map<Name, BitSet>()
  for name, account in accounts { needed[name] = needed_to_hold(account, people) }

  loop {
    var next = Map<Name, BitSet>()
    for name, account in accounts {
      var still_needed = copy needed[name]
      for recovery in account.recoveries {
        if needed_to_recover(recovery, people, needed) is some(used) {
          still_needed.retain_all(used)
        }
      }

      next[name] = still_needed
    }

    if needed.all((name, was) => next[name].has_all(was)) { return needed }
    needed = next
  }
}

// Those without whom nobody would hold the account, which is everyone if nobody does now.
fn needed_to_hold(account: Account, people: Set<Name>) -> BitSet {
  var needed = BitSet.new().complement(people.size)
  for holder in account.holders {
    if people.position(holder) is some(at) { needed.retain_all(BitSet.of([at])) }
  }

  needed
}

// The recovery's own people, and those that its accounts need. Returns none if it needs someone who
// isn't there.
fn needed_to_recover(recovery: Recovery, people: Set<Name>, needed: Map<Name, BitSet>) -> BitSet? {
  var used = BitSet.new()
  for member in recovery.members { used.add(try people.position(member)) }
  for need in recovery.accounts { used.add_all(try needed.get(need)) }
  used
}
