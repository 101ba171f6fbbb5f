// Finds the accounts that would rest on one member once the graduates have gone.
import bitset { BitSet }
import ./access { has_its_people, has_way_in, is_held, is_settled, opens_within }
import ./accounts { Account, Recovery, renamed }
import ./club { Club, is_renaming }
import ./names { Name }
import ./rehearsal { Rehearsal, a_rename_changes_no_fate, rehearse }

part proofs/risks

// What losing this member would lose, in order of name.
pub data Risk { member: Name, accounts: List<Name> }

// The longest lists come first, and members who have none are left out.
pub data Risks { lost_anyway: List<Name>, by_member: List<Risk> }

pub fn risks_of(club: Club) -> Risks {
  // **Risks.** It lists just what a maintainer would find by rehearsing each member in turn.
  claim every member: Name {
    if rehearse(club, [member]) returns without {
      every name: Name {
        is_listed(result.by_member, member, name)
          == (calls_safe(rehearse(club, []), name) and loses(without, name))
      }
    }
  }

  claim every name: Name {
    result.lost_anyway.has(name) == loses(rehearse(club, []), name)
  }

  // The checklist's warning is claimed in these terms too, so the two agree.
  claim every member: Name {
    every name: Name {
      is_listed(result.by_member, member, name) == rests_on(club, member, name)
    }
  }

  reliance = reliance_of(club)
  proof risks_are_rehearsals(club)
  lost_anyway = club.accounts.keys().filter(name => not reliance.needed.has(name)).sorted()
  Risks { lost_anyway, by_member: group_by_member(reliance) }
}

fn group_by_member(reliance: Reliance) -> List<Risk> {
  claim every member: Name {
    every name: Name {
      is_listed(result, member, name) == reliance.needs(member, name)
    }
  }

  names = reliance.needed.keys().sorted()
  var risks = List<Risk>()
  for at, member in reliance.staying.keys() {
    invariant every risk in risks {
      every name in risk.accounts { reliance.needs(risk.member, name) }
    }

    invariant every earlier in reliance.staying.keys()[..at] {
      every name in names {
        if reliance.needs(earlier, name) { is_listed(risks, earlier, name) }
      }
    }

    accounts = names.filter(name => reliance.needed[name].has(at))
    if not accounts.is_empty() { risks.push(Risk { member, accounts }) }
  }

  risks.sort_by(risk => (-risk.accounts.size, risk.member))
  risks
}

// How many times an account would be listed under a member, which can be far more than the names
// that the club holds. Counting them takes little memory.
pub fn listing_count(club: Club) -> Int {
  reliance_of(club).needed.map((_, bits) => bits.count()).sum()
}

// The vital accounts that `risks_of` lists under a member, in order of name. This doesn't build
// those lists, which can be far larger than the club.
pub fn vital_risks(club: Club) -> List<Name> {
  claim every name: Name { result.has(name) == is_exposed(club, name) }

  reliance = reliance_of(club)
  proof each_bit_is_a_member(reliance)
  reliance.needed.keys()
    .filter(name => club.accounts[name].is_vital and not reliance.needed[name].is_empty())
    .sorted()
}

// ## What a risk is

spec fn is_listed(risks: [Risk], member: Name, name: Name) -> Bool {
  any risk in risks { risk.member == member and risk.accounts.has(name) }
}

spec fn calls_safe(rehearsal: Rehearsal, name: Name) -> Bool {
  rehearsal.fates.get(name) is some(:kept) | some(:regained(_))
}

spec fn loses(rehearsal: Rehearsal, name: Name) -> Bool {
  rehearsal.fates.get(name) is some(:lost) | some(:lost_already)
}

// Whether those who are staying could get into the account, but no group of them without this one.
pub spec fn rests_on(club: Club, member: Name, name: Name) -> Bool {
  (any group: Set<Name> { could_open(club, group, name) }) and every group: Set<Name> {
    if could_open(club, group, name) { group.has(member) }
  }
}

pub spec fn could_open(club: Club, group: Set<Name>, name: Name) -> Bool {
  are_staying(club, group) and has_way_in(club.accounts, group, name)
}

pub spec fn are_staying(club: Club, group: Set<Name>) -> Bool {
  every member in group { club.stands(member, :staying) }
}

pub spec fn is_exposed(club: Club, name: Name) -> Bool {
  club.accounts.get(name) is some(account)
    and account.is_vital
    and any member: Name { rests_on(club, member, name) }
}

// **Renames.** Each account is listed just where it was before, under the new name.
pub proof fn a_rename_changes_no_risk(
  before: Club,
  after: Club,
  old_name: Name,
  new_name: Name,
  member: Name,
  name: Name,
) {
  require before.is_sound(), is_renaming(before, after, old_name, new_name)
  require member != new_name, before.accounts.has(name)
  require risks_of(before) returns _, risks_of(after) returns _
  require rehearse(before, [member]) returns _,
    rehearse(after, [renamed(member, old_name, new_name)]) returns _

  spec renamed_member = renamed(member, old_name, new_name)
  spec renamed_name = renamed(name, old_name, new_name)
  claim risks_of(after).lost_anyway.has(renamed_name) == risks_of(before).lost_anyway.has(name)
  claim is_listed(risks_of(after).by_member, renamed_member, renamed_name)
    == is_listed(risks_of(before).by_member, member, name)

  a_rename_changes_no_fate(before, after, old_name, new_name, [], [])
  a_rename_changes_no_fate(before, after, old_name, new_name, [member], [renamed_member])
  prove calls_safe(rehearse(after, []), renamed_name) == calls_safe(rehearse(before, []), name)
  prove loses(rehearse(after, [renamed_member]), renamed_name)
    == loses(rehearse(before, [member]), name)
}

// ## The search

// `needed` has each account that those who are staying could get into, with a bit for each of them
// that it would be lost without. A member's bit is their position in `staying`.
data Reliance { staying: Set<Name>, needed: Map<Name, BitSet> }

spec fn Reliance.needs(self, member: Name, name: Name) -> Bool {
  @staying.position(member) is some(at) and @needed.get(name) is some(bits) and bits.has(at)
}

fn reliance_of(club: Club) -> Reliance {
  claim every name: Name {
    result.needed.has(name) == calls_safe(rehearse(club, []), name)
  }

  claim has_only_positions(result.needed, result.staying)
  claim every member: Name {
    every name: Name { result.needs(member, name) == rests_on(club, member, name) }
  }

  plain = rehearse(club, [])
  var needed = people_needed(club.accounts, plain.remaining)
  proof bits_are_risks(club, plain.remaining, needed)
  needed.retain((name, _) => plain.fates[name].is_safe())
  Reliance { staying: plain.remaining, needed }
}

// Whether each account has the bit of just those without whom the rest would have no way in.
spec fn has_right_bits(
  accounts: Map<Name, Account>,
  people: Set<Name>,
  needed: Map<Name, BitSet>,
) -> Bool {
  (every name: Name { needed.has(name) == accounts.has(name) }) and every rest: Set<Name> {
    every at: Int {
      if is_all_but(rest, people, at) {
        every name, bits in needed { bits.has(at) == not has_way_in(accounts, rest, name) }
      }
    }
  }
}

// Whether `rest` is all of the people but the one at this position.
spec fn is_all_but(rest: Set<Name>, people: Set<Name>, at: Int) -> Bool {
  0 <= at < people.size and every member: Name {
    rest.has(member) == (people.has(member) and people.position(member) != at)
  }
}

// A search without each person in turn would be too slow for the largest club, so this runs them
// all at once, with a bit for each.
fn people_needed(accounts: Map<Name, Account>, people: Set<Name>) -> Map<Name, BitSet> {
  claim has_right_bits(accounts, people, result) and has_only_positions(result, people)

  var needed = Map<Name, BitSet>()
  for name, account in accounts { needed[name] = needed_to_hold(account, people) }
  proof holders_come_first(accounts, people, needed)

  spec var depth = 0
  loop {
    // Each round allows chains that are one recovery longer.
    invariant depth >= 0 and is_right_within(accounts, people, needed, depth)
    invariant has_only_positions(needed, people)

    next = recover_once(accounts, people, needed)
    proof one_round_deeper(accounts, people, needed, next, depth)
    if needed.all((name, was) => next[name].has_all(was)) {
      proof search_is_over(accounts, people, needed, next, depth)
      return needed
    }

    needed = next
    spec depth += 1
  }
}

// Those without whom nobody would hold the account, which is everyone if nobody does now.
fn needed_to_hold(account: Account, people: Set<Name>) -> BitSet {
  claim every at: Int {
    result.has(at) == (0 <= at < people.size and is_unheld_without(account, people, at))
  }

  var needed = BitSet.new().complement(people.size)
  for holder in account.holders {
    if people.position(holder) is some(at) { needed.retain_all(BitSet.of([at])) }
  }

  needed
}

// Someone is still needed for an account only if each of its recoveries needs them too.
fn recover_once(
  accounts: Map<Name, Account>,
  people: Set<Name>,
  needed: Map<Name, BitSet>,
) -> Map<Name, BitSet> {
  claim is_next_round(accounts, people, needed, result)

  var next = Map<Name, BitSet>()
  for name, account in accounts {
    var still_needed = copy needed[name]
    for done, recovery in account.recoveries {
      invariant every at: Int {
        still_needed.has(at)
          == (needed[name].has(at)
            and all_fail_without(account.recoveries[..done], people, needed, at))
      }

      if needed_to_recover(recovery, people, needed) is some(used) { still_needed.retain_all(used) }
    }

    next[name] = still_needed
  }

  next
}

// The recovery's own people, and those that its accounts need. Returns none if it needs someone who
// isn't there.
fn needed_to_recover(recovery: Recovery, people: Set<Name>, needed: Map<Name, BitSet>) -> BitSet? {
  claim every at: Int {
    fails_without(recovery, people, needed, at)
      == if result is some(used) { used.has(at) } else { true }
  }

  var used = BitSet.new()
  for member in recovery.members { used.add(try people.position(member)) }
  for need in recovery.accounts { used.add_all(try needed.get(need)) }
  used
}
