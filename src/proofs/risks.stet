// Shows that each bit of risks.stet's search follows access.stet's chains, without one person.
part of risks

spec fn is_unheld_without(account: Account, people: Set<Name>, at: Int) -> Bool {
  every holder in account.holders { not people.has(holder) or people.position(holder) == at }
}

spec fn fails_without(
  recovery: Recovery,
  people: Set<Name>,
  needed: Map<Name, BitSet>,
  at: Int,
) -> Bool {
  (any member in recovery.members { not people.has(member) or people.position(member) == at })
    or any need in recovery.accounts { not needed.has(need) or needed[need].has(at) }
}

spec fn all_fail_without(
  recoveries: [Recovery],
  people: Set<Name>,
  needed: Map<Name, BitSet>,
  at: Int,
) -> Bool {
  every recovery in recoveries { fails_without(recovery, people, needed, at) }
}

spec fn is_next_round(
  accounts: Map<Name, Account>,
  people: Set<Name>,
  needed: Map<Name, BitSet>,
  next: Map<Name, BitSet>,
) -> Bool {
  (every name: Name { next.has(name) == accounts.has(name) }) and every name, account in accounts {
    needed.get(name) is some(was) and next.get(name) is some(now) and every at: Int {
      now.has(at) == (was.has(at) and all_fail_without(account.recoveries, people, needed, at))
    }
  }
}

// Whether each bit says if the account would stay shut to chains of at most `depth` recoveries.
spec fn is_right_within(
  accounts: Map<Name, Account>,
  people: Set<Name>,
  needed: Map<Name, BitSet>,
  depth: Int,
) -> Bool {
  (every name: Name { needed.has(name) == accounts.has(name) }) and every rest: Set<Name> {
    every at: Int {
      if is_all_but(rest, people, at) {
        every name, bits in needed {
          bits.has(at) == not opens_within(accounts, rest, name, depth)
        }
      }
    }
  }
}

proof fn one_round_deeper(
  accounts: Map<Name, Account>,
  people: Set<Name>,
  needed: Map<Name, BitSet>,
  next: Map<Name, BitSet>,
  depth: Int,
) {
  require depth >= 0, is_right_within(accounts, people, needed, depth)
  require is_next_round(accounts, people, needed, next)
  claim is_right_within(accounts, people, next, depth + 1)

  prove every rest: Set<Name> {
    every at: Int {
      if is_all_but(rest, people, at) {
        every name, bits in next {
          bits.has(at) == not opens_within(accounts, rest, name, depth + 1)
        }
      }
    }
  } by {
    access.deeper_opens_more(accounts, rest, depth, depth + 1)
    prove every recovery: Recovery {
      fails_without(recovery, people, needed, at)
        == not (has_its_people(recovery, rest)
          and every need in recovery.accounts { opens_within(accounts, rest, need, depth) })
    }
  }
}

proof fn search_is_over(
  accounts: Map<Name, Account>,
  people: Set<Name>,
  needed: Map<Name, BitSet>,
  next: Map<Name, BitSet>,
  depth: Int,
) {
  require depth >= 0, is_right_within(accounts, people, needed, depth)
  require is_right_within(accounts, people, next, depth + 1)
  require every name, was in needed {
    every at: Int {
      if was.has(at) { next[name].has(at) }
    }
  }

  claim has_right_bits(accounts, people, needed)

  prove every rest: Set<Name> {
    every at: Int {
      every name: Name {
        if is_all_but(rest, people, at) {
          has_way_in(accounts, rest, name) == opens_within(accounts, rest, name, depth)
        }
      }
    }
  } by {
    access.search_is_over(accounts, rest, name, depth)
  }
}

proof fn holders_come_first(
  accounts: Map<Name, Account>,
  people: Set<Name>,
  needed: Map<Name, BitSet>,
) {
  require every name: Name { needed.has(name) == accounts.has(name) }
  require every name, account in accounts {
    every at in 0..people.size {
      needed[name].has(at) == is_unheld_without(account, people, at)
    }
  }

  claim is_right_within(accounts, people, needed, 0)
}

// A rehearsal without a member is of the largest group that leaves them out.
proof fn risks_are_rehearsals(club: Club) {
  claim every member: Name {
    every name: Name {
      if rehearse(club, []) returns plain and rehearse(club, [member]) returns without {
        rests_on(club, member, name) == (calls_safe(plain, name) and loses(without, name))
      }
    }
  } by {
    spec rest = rehearse(club, [member]).remaining
    largest_groups_decide(club, rehearse(club, []).remaining, rest, member, name)
  }
}

// A smaller group opens no more, so it's enough to try everyone, and everyone but the member.
proof fn largest_groups_decide(
  club: Club,
  people: Set<Name>,
  rest: Set<Name>,
  member: Name,
  name: Name,
) {
  require every other: Name { people.has(other) == club.stands(other, :staying) }
  require every other: Name { rest.has(other) == (people.has(other) and other != member) }
  claim rests_on(club, member, name)
    == (has_way_in(club.accounts, people, name) and not has_way_in(club.accounts, rest, name))

  prove are_staying(club, people) and are_staying(club, rest)
  prove every group: Set<Name> {
    if could_open(club, group, name) { could_open(club, people, name) }
  } by {
    access.access_is_kept(club.accounts, group, club.accounts, people)
  }

  prove every group: Set<Name> {
    if could_open(club, group, name) and not group.has(member) { could_open(club, rest, name) }
  } by {
    access.access_is_kept(club.accounts, group, club.accounts, rest)
  }
}

spec fn has_only_positions(needed: Map<Name, BitSet>, people: Set<Name>) -> Bool {
  every _, bits in needed {
    every at: Int {
      if bits.has(at) { 0 <= at < people.size }
    }
  }
}

proof fn each_bit_is_a_member(reliance: Reliance) {
  require has_only_positions(reliance.needed, reliance.staying)
  claim every name, bits in reliance.needed {
    bits.is_empty() == not any member: Name { reliance.needs(member, name) }
  } by {
    if bits.first_from(0) is some(at) { prove reliance.needs(reliance.staying.keys()[at], name) }
  }
}

proof fn bits_are_risks(club: Club, people: Set<Name>, needed: Map<Name, BitSet>) {
  require every member: Name { people.has(member) == club.stands(member, :staying) }
  require has_right_bits(club.accounts, people, needed)
  claim every member: Name {
    every name: Name {
      rests_on(club, member, name)
        == (has_way_in(club.accounts, people, name)
          and people.position(member) is some(at)
          and needed[name].has(at))
    }
  } by {
    spec rest = all_but(people, member)
    largest_groups_decide(club, people, rest, member, name)
  }
}

// Only the lemma above calls this, which has to know that it returns.
fn all_but(people: Set<Name>, member: Name) -> Set<Name> {
  claim every other: Name { result.has(other) == (people.has(other) and other != member) }
  claim never panics
  claim terminates

  var rest = copy people
  rest.swap_remove(member)
  rest
}
