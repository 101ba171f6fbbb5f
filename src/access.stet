// Works out which accounts a group of people could get into, by pooling all that they have.
import ./accounts { Account, Recovery }
import ./names { Name }

part proofs/access

// ## What access means

pub spec fn is_held(account: Account, people: Set<Name>) -> Bool {
  any holder in account.holders { people.has(holder) }
}

pub spec fn has_its_people(recovery: Recovery, people: Set<Name>) -> Bool {
  every member in recovery.members { people.has(member) }
}

// Whether the account is held, or is at the end of a chain of at most `depth` recoveries that
// starts from held accounts.
pub spec fn opens_within(
  accounts: Map<Name, Account>,
  people: Set<Name>,
  name: Name,
  depth: Int,
) -> Bool {
  decreases max(depth, 0)

  account = accounts.get(name) else return false
  if is_held(account, people) { return true }
  depth > 0 and any recovery in account.recoveries {
    has_its_people(recovery, people)
      and every need in recovery.accounts { opens_within(accounts, people, need, depth - 1) }
  }
}

pub spec data Chain { depth: Int }

pub spec fn has_way_in(accounts: Map<Name, Account>, people: Set<Name>, name: Name) -> Bool {
  any chain: Chain { opens_within(accounts, people, name, chain.depth) }
}

// Whether this is one of the account's recoveries, and the people could use it without going round
// a circle, since its needs open by shorter chains than the account does.
pub spec fn is_way_back(
  accounts: Map<Name, Account>,
  people: Set<Name>,
  name: Name,
  recovery: Recovery,
) -> Bool {
  accounts.get(name) is some(account)
    and account.recoveries.has(recovery)
    and has_its_people(recovery, people)
    and any chain: Chain { opens_needs_first(accounts, people, name, recovery, chain) }
}

spec fn opens_needs_first(
  accounts: Map<Name, Account>,
  people: Set<Name>,
  name: Name,
  recovery: Recovery,
  chain: Chain,
) -> Bool {
  not opens_within(accounts, people, name, chain.depth)
    and every need in recovery.accounts { opens_within(accounts, people, need, chain.depth) }
}

// ## The search

pub type Way = held | recovered(Recovery)

pub spec fn works(accounts: Map<Name, Account>, people: Set<Name>, name: Name, way: Way) -> Bool {
  match way {
    :held => accounts.get(name) is some(account) and is_held(account, people)
    :recovered(recovery) => is_way_back(accounts, people, name, recovery)
  }
}

// Returns each account that the people can get into, and how. An account comes after those that its
// recovery needs.
pub fn ways_in(accounts: Map<Name, Account>, people: Set<Name>) -> Map<Name, Way> {
  claim every name: Name { result.has(name) == has_way_in(accounts, people, name) }
  claim every name, way in result { works(accounts, people, name, way) }

  var ways = held_accounts(accounts, people)
  spec var depth = 0
  loop {
    // Each round adds the accounts whose shortest chain is one recovery longer.
    invariant every name, way in ways { works(accounts, people, name, way) }
    invariant every name: Name {
      ways.has(name) == opens_within(accounts, people, name, depth)
    }

    regained = recover_once(accounts, people, ways)
    prove every name: Name {
      (ways.has(name) or regained.has(name)) == opens_within(accounts, people, name, depth + 1)
    } by {
      one_round_deeper(accounts, people, ways, name, depth)
    }

    if regained.is_empty() {
      prove every name: Name { ways.has(name) == has_way_in(accounts, people, name) } by {
        search_is_over(accounts, people, name, depth)
      }

      return ways
    }

    for name, recovery in regained { ways[name] = :recovered(recovery) }
    spec depth += 1
  }
}

fn held_accounts(accounts: Map<Name, Account>, people: Set<Name>) -> Map<Name, Way> {
  claim every name: Name {
    result.has(name) == (accounts.get(name) is some(account) and is_held(account, people))
  }

  claim every _, way in result { way is :held }

  var ways = Map<Name, Way>()
  for name, account in accounts {
    if account.holders.any(holder => people.has(holder)) { ways[name] = :held }
  }

  ways
}

// Returns the further accounts that could be recovered with just those in `open`.
fn recover_once(
  accounts: Map<Name, Account>,
  people: Set<Name>,
  open: Map<Name, Way>,
) -> Map<Name, Recovery> {
  claim every name: Name {
    result.has(name) == (not open.has(name) and is_recoverable(accounts, people, open, name))
  }

  claim every name, recovery in result {
    accounts.get(name) is some(account)
      and account.recoveries.has(recovery)
      and has_its_people(recovery, people)
      and every need in recovery.accounts { open.has(need) }
  }

  var regained = Map<Name, Recovery>()
  for name, account in accounts {
    if open.has(name) { continue }
    usable = account.recoveries.first_where(recovery => {
      recovery.members.all(member => people.has(member))
        and recovery.accounts.all(need => open.has(need))
    })

    if usable is some(recovery) { regained[name] = recovery }
  }

  regained
}

// Whether one of the account's recoveries has every one of its needs.
spec fn is_recoverable(
  accounts: Map<Name, Account>,
  people: Set<Name>,
  open: Map<Name, Way>,
  name: Name,
) -> Bool {
  accounts.get(name) is some(account) and any recovery in account.recoveries {
    has_its_people(recovery, people) and every need in recovery.accounts { open.has(need) }
  }
}

// ## What must never count as access

// **Circles.** If nobody holds any account of a group, and each of their recoveries needs one of
// the group, then none of them has a way in.
pub proof fn a_circle_is_never_access(
  accounts: Map<Name, Account>,
  people: Set<Name>,
  circle: Set<Name>,
  name: Name,
) {
  require is_closed_circle(accounts, people, circle), circle.has(name)
  claim not has_way_in(accounts, people, name)

  prove every chain: Chain { not opens_within(accounts, people, name, chain.depth) } by {
    circle_stays_shut(accounts, people, circle, chain.depth)
  }
}

pub spec fn is_closed_circle(
  accounts: Map<Name, Account>,
  people: Set<Name>,
  circle: Set<Name>,
) -> Bool {
  every name, account in accounts {
    if circle.has(name) {
      not is_held(account, people) and every recovery in account.recoveries {
        any need in recovery.accounts { circle.has(need) }
      }
    }
  }
}

// **Combinations.** If nobody holds an account, and each of its recoveries lacks even one person or
// account, then it has no way in.
pub proof fn part_of_a_recovery_is_never_enough(
  accounts: Map<Name, Account>,
  people: Set<Name>,
  name: Name,
) {
  require accounts.has(name), not is_held(accounts[name], people)
  require every recovery in accounts[name].recoveries {
    (any member in recovery.members { not people.has(member) })
      or (any need in recovery.accounts { not has_way_in(accounts, people, need) })
  }

  claim not has_way_in(accounts, people, name)
}

pub proof fn holding_is_enough(accounts: Map<Name, Account>, people: Set<Name>, name: Name) {
  claim if accounts.get(name) is some(account) and is_held(account, people) {
    has_way_in(accounts, people, name)
  }
}

// A recovery that has all of its needs is enough.
pub proof fn a_whole_recovery_is_enough(
  accounts: Map<Name, Account>,
  people: Set<Name>,
  name: Name,
  recovery: Recovery,
) {
  require accounts.has(name), accounts[name].recoveries.has(recovery)
  require has_its_people(recovery, people)
  require every need in recovery.accounts { has_way_in(accounts, people, need) }
  claim has_way_in(accounts, people, name)

  one_depth_opens_all(accounts, people, recovery.accounts)
  prove every chain: Chain {
    if opens_all(accounts, people, recovery.accounts, chain) { has_way_in(accounts, people, name) }
  } by {
    spec deeper = Chain { depth: max(chain.depth, 0) + 1 }
    deeper_opens_more(accounts, people, chain.depth, deeper.depth - 1)
    prove opens_within(accounts, people, name, deeper.depth)
  }
}

// ## Changes that keep access

// Whether each account that had a way in is now held, or else wasn't held and has kept its usable
// recoveries. This looks at one account at a time, and `access_is_kept` follows the chains.
pub spec fn keeps_each_account(
  before: Map<Name, Account>,
  people_before: Set<Name>,
  after: Map<Name, Account>,
  people_after: Set<Name>,
) -> Bool {
  every name, was in before {
    if has_way_in(before, people_before, name) {
      after.get(name) is some(now)
        and (is_held(now, people_after)
          or (not is_held(was, people_before) and every recovery in was.recoveries {
            if has_its_people(recovery, people_before) {
              now.recoveries.has(recovery) and has_its_people(recovery, people_after)
            }
          }))
    }
  }
}

pub proof fn access_is_kept(
  before: Map<Name, Account>,
  people_before: Set<Name>,
  after: Map<Name, Account>,
  people_after: Set<Name>,
) {
  require keeps_each_account(before, people_before, after, people_after)
  claim every name: Name {
    if has_way_in(before, people_before, name) { has_way_in(after, people_after, name) }
  }

  prove every name: Name {
    every chain: Chain {
      if opens_within(before, people_before, name, chain.depth) {
        has_way_in(after, people_after, name)
      }
    }
  } by {
    chains_are_kept(before, people_before, after, people_after, chain)
  }
}

// Whether each account that had no way in is still unheld, and has no new recovery, and nobody new
// has come.
pub spec fn opens_no_account(
  before: Map<Name, Account>,
  people_before: Set<Name>,
  after: Map<Name, Account>,
  people_after: Set<Name>,
) -> Bool {
  (every member in people_after { people_before.has(member) }) and every name, now in after {
    if not has_way_in(before, people_before, name) {
      before.get(name) is some(was)
        and not is_held(now, people_after)
        and every recovery in now.recoveries { was.recoveries.has(recovery) }
    }
  }
}

pub proof fn access_is_not_gained(
  before: Map<Name, Account>,
  people_before: Set<Name>,
  after: Map<Name, Account>,
  people_after: Set<Name>,
) {
  require opens_no_account(before, people_before, after, people_after)
  claim every name: Name {
    if has_way_in(after, people_after, name) { has_way_in(before, people_before, name) }
  }

  prove every name: Name {
    every chain: Chain {
      if opens_within(after, people_after, name, chain.depth) {
        has_way_in(before, people_before, name)
      }
    }
  } by {
    chains_are_not_new(before, people_before, after, people_after, name, chain.depth)
  }
}
