// The rules that a club and its changes have to follow, as words for claims. They share no unproved
// helper with the code, so that one slip can't change both.
part of club

pub spec fn Club.stands(self, name: Name, standing: Standing) -> Bool {
  @members.get(name) == some(standing)
}

pub spec fn Club.is_tied_to_a_graduate(self, account: Account) -> Bool {
  any member: Name { @stands(member, :graduating) and is_tied_to(account, member) }
}

pub spec fn Club.awaits_handover(self, name: Name) -> Bool {
  @accounts.get(name) is some(account) and @is_tied_to_a_graduate(account)
}

// ## What's true of a club between changes

pub spec fn Club.is_sound(self) -> Bool {
  every _, account in @accounts {
    @is_tied_only_to_members(account) and @has_live_successor(account)
  }
}

// No account relies on someone who has graduated, or has been forgotten.
pub spec fn Club.is_tied_only_to_members(self, account: Account) -> Bool {
  every member: Name {
    if is_tied_to(account, member) { @stands(member, :staying) or @stands(member, :graduating) }
  }
}

// A successor, and so a confirmation, lasts only while the successor is staying and the account
// relies on a graduate. One who has confirmed holds the account.
pub spec fn Club.has_live_successor(self, account: Account) -> Bool {
  if account.successor is some(successor) {
    @stands(successor.member, :staying)
      and @is_tied_to_a_graduate(account)
      and (account.holders.has(successor.member) or not successor.has_confirmed)
  }
}

// ## How a club may change

pub spec fn Club.can_reach(self, name: Name) -> Bool { has_way_in(@accounts, @present(), name) }

// The graduate keeps each holding and each place in a recovery, until the account is handed over.
// The exception is an account that has no way in, which nobody could confirm.
pub spec fn waits_for_confirmation(before: Club, after: Club, graduate: Name) -> Bool {
  every name, was in before.accounts {
    if is_tied_to(was, graduate) {
      after.accounts.get(name) is some(now)
        and (keeps_ties(was, now, graduate)
          or after.is_handed_over(was, now)
          or not before.can_reach(name))
    }
  }
}

pub spec fn keeps_ties(was: Account, now: Account, member: Name) -> Bool {
  (now.holders.has(member) or not was.holders.has(member)) and every recovery in was.recoveries {
    if recovery.members.has(member) { now.recoveries.has(recovery) }
  }
}

// Whether the account's successor had confirmed, and is now a holder who stays.
pub spec fn Club.is_handed_over(self, was: Account, now: Account) -> Bool {
  was.successor is some(successor)
    and successor.has_confirmed
    and @stands(successor.member, :staying)
    and now.holders.has(successor.member)
}

pub spec fn differs_only_in_successors(before: Club, after: Club) -> Bool {
  identical(after.members, before.members) and every name: Name {
    match (before.accounts.get(name), after.accounts.get(name)) {
      (some(was), some(now)) => now.holders == was.holders and now.recoveries == was.recoveries
      (none, none) => true
      else => false
    }
  }
}

pub proof fn reach_ignores_successors(before: Club, after: Club) {
  require differs_only_in_successors(before, after)
  claim every name: Name { after.can_reach(name) == before.can_reach(name) }

  access.access_is_kept(before.accounts, before.present(), after.accounts, after.present())
  access.access_is_kept(after.accounts, after.present(), before.accounts, before.present())
}
