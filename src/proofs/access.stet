// The inductions behind access.stet's claims.
part of access

pub proof fn deeper_opens_more(
  accounts: Map<Name, Account>,
  people: Set<Name>,
  low: Int,
  high: Int,
) {
  require low <= high
  claim every name: Name {
    if opens_within(accounts, people, name, low) { opens_within(accounts, people, name, high) }
  }

  decreases max(low, 0)

  if low > 0 { deeper_opens_more(accounts, people, low - 1, high - 1) }
}

proof fn one_round_deeper(
  accounts: Map<Name, Account>,
  people: Set<Name>,
  open: Map<Name, Way>,
  name: Name,
  depth: Int,
) {
  require depth >= 0
  require every other: Name {
    open.has(other) == opens_within(accounts, people, other, depth)
  }

  claim opens_within(accounts, people, name, depth + 1)
    == (open.has(name) or is_recoverable(accounts, people, open, name))

  deeper_opens_more(accounts, people, depth, depth + 1)
}

pub spec fn is_settled(accounts: Map<Name, Account>, people: Set<Name>, depth: Int) -> Bool {
  every name: Name {
    if opens_within(accounts, people, name, depth + 1) {
      opens_within(accounts, people, name, depth)
    }
  }
}

// Once a round finds nothing new, no longer chain does.
proof fn stays_settled(accounts: Map<Name, Account>, people: Set<Name>, depth: Int, other: Int) {
  require depth >= 0, is_settled(accounts, people, depth)
  claim every name: Name {
    if opens_within(accounts, people, name, other) { opens_within(accounts, people, name, depth) }
  }

  decreases max(other, 0)

  if other > 0 { stays_settled(accounts, people, depth, other - 1) }
}

pub proof fn search_is_over(
  accounts: Map<Name, Account>,
  people: Set<Name>,
  name: Name,
  depth: Int,
) {
  require depth >= 0, is_settled(accounts, people, depth)
  claim has_way_in(accounts, people, name) == opens_within(accounts, people, name, depth)

  prove every chain: Chain {
    if opens_within(accounts, people, name, chain.depth) {
      opens_within(accounts, people, name, depth)
    }
  } by {
    stays_settled(accounts, people, depth, chain.depth)
  }
}

proof fn circle_stays_shut(
  accounts: Map<Name, Account>,
  people: Set<Name>,
  circle: Set<Name>,
  depth: Int,
) {
  require is_closed_circle(accounts, people, circle)
  claim every name: Name {
    if circle.has(name) { not opens_within(accounts, people, name, depth) }
  }

  decreases max(depth, 0)

  if depth > 0 { circle_stays_shut(accounts, people, circle, depth - 1) }
}

spec fn opens_all(
  accounts: Map<Name, Account>,
  people: Set<Name>,
  names: [Name],
  chain: Chain,
) -> Bool {
  every name in names { opens_within(accounts, people, name, chain.depth) }
}

// The longest of their chains will do for all of them.
proof fn one_depth_opens_all(accounts: Map<Name, Account>, people: Set<Name>, names: [Name]) {
  require every name in names { has_way_in(accounts, people, name) }
  claim any chain: Chain { opens_all(accounts, people, names, chain) }

  if names.is_empty() { return }

  one_depth_opens_all(accounts, people, names[1..])
  prove every first: Chain {
    every rest: Chain {
      if opens_within(accounts, people, names[0], first.depth)
          and opens_all(accounts, people, names[1..], rest) {
        any chain: Chain { opens_all(accounts, people, names, chain) }
      }
    }
  } by {
    spec longer = Chain { depth: max(first.depth, rest.depth) }
    deeper_opens_more(accounts, people, first.depth, longer.depth)
    deeper_opens_more(accounts, people, rest.depth, longer.depth)
  }
}

proof fn chains_are_kept(
  before: Map<Name, Account>,
  people_before: Set<Name>,
  after: Map<Name, Account>,
  people_after: Set<Name>,
  chain: Chain,
) {
  require keeps_each_account(before, people_before, after, people_after)
  claim every name: Name {
    if opens_within(before, people_before, name, chain.depth) {
      opens_within(after, people_after, name, chain.depth)
    }
  }

  decreases max(chain.depth, 0)

  if chain.depth > 0 {
    chains_are_kept(before, people_before, after, people_after, Chain { depth: chain.depth - 1 })
  }
}

proof fn chains_are_not_new(
  before: Map<Name, Account>,
  people_before: Set<Name>,
  after: Map<Name, Account>,
  people_after: Set<Name>,
  name: Name,
  depth: Int,
) {
  require opens_no_account(before, people_before, after, people_after)
  require opens_within(after, people_after, name, depth)
  claim has_way_in(before, people_before, name)
  decreases max(depth, 0)

  if has_way_in(before, people_before, name) { return }
  prove every recovery in after[name].recoveries {
    if depth > 0
        and has_its_people(recovery, people_after)
        and every need in recovery.accounts { opens_within(after, people_after, need, depth - 1) } {
      has_way_in(before, people_before, name)
    }
  } by {
    prove every need in recovery.accounts { has_way_in(before, people_before, need) } by {
      chains_are_not_new(before, people_before, after, people_after, need, depth - 1)
    }

    a_whole_recovery_is_enough(before, people_before, name, recovery)
  }
}
