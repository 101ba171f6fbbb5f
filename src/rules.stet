// The rules that a club and its changes have to follow, as words for claims. They read the club's
// fields, and call none of its code, so that one slip can't change both.
part of club

pub spec fn Club.stands(self, name: Name, standing: Standing) -> Bool {
  @members.get(name) == some(standing)
}

// Whether the member holds the account, or is named in one of its recoveries.
pub spec fn is_tied_to(account: Account, member: Name) -> Bool {
  account.holders.has(member) or any recovery in account.recoveries { recovery.members.has(member) }
}

pub spec fn Club.is_tied_to_a_graduate(self, account: Account) -> Bool {
  any member: Name { @stands(member, :graduating) and is_tied_to(account, member) }
}

// ## What's true of a club between changes

pub spec fn Club.is_sound(self) -> Bool {
  every _, account in @accounts {
    @is_tied_only_to_members(account) and @has_live_successor(account)
  }
}

// No account relies on someone who has graduated, or has been forgotten.
pub spec fn Club.is_tied_only_to_members(self, account: Account) -> Bool {
  every member: Name {
    if is_tied_to(account, member) { @stands(member, :staying) or @stands(member, :graduating) }
  }
}

// A successor, and so a confirmation, lasts only while the successor is staying and the account
// relies on a graduate. One who has confirmed holds the account.
pub spec fn Club.has_live_successor(self, account: Account) -> Bool {
  if account.successor is some(successor) {
    @stands(successor.member, :staying)
      and @is_tied_to_a_graduate(account)
      and (account.holders.has(successor.member) or not successor.has_confirmed)
  }
}
