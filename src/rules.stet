// The rules that a club and its changes have to follow, as words for claims. They share no unproved
// helper with the code, so that one slip can't change both.
part of club

// ## Whole commands

// **The rules.** Every command that's accepted keeps to this, even one that's made of several
// changes. The rest of this file defines its terms, and says just what each step and a rename do.
pub spec fn follows_the_rules(
  before: Club,
  after: Club,
  user: Name,
  command: Command,
  token_owners: Set<Name>,
) -> Bool {
  (after.is_sound() or not before.is_sound())
    and not before.stands(user, :graduated)
    and graduates_stay_out(before, after, token_owners)
    and members_keep_their_tokens(before, after, command, token_owners)
    and confirms_in_person(before, after, user, command, token_owners)
    and match command {
      :rename(old_name, new_name) => is_renaming(before, after, old_name, new_name)
      :describe(_) => graduates_wait(before, after) and keeps_marks(before, after, [])
      :forget(facts) => graduates_wait(before, after) and keeps_marks(before, after, facts)
      :checklist | :step(_) => graduates_wait(before, after)
        and keeps_marks(before, after, [])
        and keeps_access(before, after)
    }
}

// **Tokens.** A token acts for the member who has its name, and only their farewell stops it. So
// that name stays theirs until they're forgotten.
spec fn members_keep_their_tokens(
  before: Club,
  after: Club,
  command: Command,
  token_owners: Set<Name>,
) -> Bool {
  every member: Name {
    if before.has_a_token(member, token_owners) {
      after.members.has(member) or takes_back(command, :member(member))
    }
  }
}

spec fn takes_back(command: Command, fact: Fact) -> Bool {
  command is :forget(facts) and facts.has(fact)
}

// **Confirmations.** Each one was there before, or has just been typed by the member whose it is.
// One that a token made never passes to another name.
spec fn confirms_in_person(
  before: Club,
  after: Club,
  user: Name,
  command: Command,
  token_owners: Set<Name>,
) -> Bool {
  every name: Name {
    every member: Name {
      if after.has_confirmed(member, name) {
        account = name_before(command, name)
        confirmer = name_before(command, member)
        before.has_confirmed(member, account)
          or (before.has_confirmed(confirmer, account)
            and not before.has_a_token(confirmer, token_owners))
          or (member == user and command == :step(:confirm(name)) and before.has_a_role(user, name))
      }
    }
  }
}

pub spec fn name_before(command: Command, name: Name) -> Name {
  if command is :rename(old_name, new_name) and name == new_name { old_name } else { name }
}

// What a line of facts keeps to, whether it describes them or takes them back.
pub spec fn takes_no_step(before: Club, after: Club, forgotten: [Fact]) -> Bool {
  (after.is_sound() or not before.is_sound())
    and graduates_wait(before, after)
    and confirms_nothing(before, after)
    and keeps_members(before, after, forgotten)
    and keeps_marks(before, after, forgotten)
}

// ## Members and names

pub spec fn Club.stands(self, name: Name, standing: Standing) -> Bool {
  @members.get(name) == some(standing)
}

pub spec fn Club.is_tied_to_a_graduate(self, account: Account) -> Bool {
  any member: Name { @stands(member, :graduating) and is_tied_to(account, member) }
}

pub spec fn Club.awaits_handover(self, name: Name) -> Bool {
  @accounts.get(name) is some(account) and @is_tied_to_a_graduate(account)
}

spec fn Club.knows(self, name: Name) -> Bool { @members.has(name) or @accounts.has(name) }

pub spec fn Club.has_a_token(self, member: Name, token_owners: Set<Name>) -> Bool {
  @members.has(member) and token_owners.has(member)
}

// The joiners can't be seen either, but some scripts need them.
spec fn is_all_visible(name: Name) -> Bool {
  every letter in name.char_list() { Int(letter) is not 0xad | 0x200b | 0x2060 | 0xfeff }
}

// ## What's true of a club between changes

pub spec fn Club.is_sound(self) -> Bool {
  every _, account in @accounts {
    @is_tied_only_to_members(account)
      and @knows_its_needs(account)
      and @is_live(account, account.successor)
      and @is_live(account, account.deputy)
  }
}

// No account relies on someone who has graduated, or has been forgotten.
pub spec fn Club.is_tied_only_to_members(self, account: Account) -> Bool {
  every member: Name {
    if is_tied_to(account, member) { @stands(member, :staying) or @stands(member, :graduating) }
  }
}

// No recovery needs an account that has been forgotten, so a name that's free is nowhere.
spec fn Club.knows_its_needs(self, account: Account) -> Bool {
  every recovery in account.recoveries {
    every need in recovery.accounts { @accounts.has(need) }
  }
}

// A successor or a deputy, and so a confirmation, lasts only while they're staying and the account
// relies on a graduate. One who has confirmed holds the account.
pub spec fn Club.is_live(self, account: Account, chosen: Appointee?) -> Bool {
  if chosen is some(appointee) {
    @stands(appointee.member, :staying)
      and @is_tied_to_a_graduate(account)
      and (account.holders.has(appointee.member) or not appointee.has_confirmed)
  }
}

// ## How a club may change

pub spec fn Club.can_reach(self, name: Name) -> Bool { has_way_in(@accounts, @present(), name) }

// The graduate keeps each holding and each place in a recovery, until the account is handed over.
// The exception is an account that has no way in, which nobody could confirm.
pub spec fn waits_for_confirmation(before: Club, after: Club, graduate: Name) -> Bool {
  every name, was in before.accounts {
    if is_tied_to(was, graduate) {
      after.accounts.get(name) is some(now)
        and (keeps_ties(was, now, graduate)
          or after.is_handed_over(was, now)
          or not before.can_reach(name))
    }
  }
}

pub spec fn keeps_ties(was: Account, now: Account, member: Name) -> Bool {
  (now.holders.has(member) or not was.holders.has(member)) and every recovery in was.recoveries {
    if recovery.members.has(member) { now.recoveries.has(recovery) }
  }
}

// A vital account waits for its deputy as well as its successor.
pub spec fn Club.is_handed_over(self, was: Account, now: Account) -> Bool {
  @has_taken_over(was.successor, now) and (not was.is_vital or @has_taken_over(was.deputy, now))
}

// Whether the member who was chosen had confirmed, and is now a holder who stays.
pub spec fn Club.has_taken_over(self, chosen: Appointee?, now: Account) -> Bool {
  chosen is some(appointee)
    and appointee.has_confirmed
    and @stands(appointee.member, :staying)
    and now.holders.has(appointee.member)
}

// A whole command may unmark a graduate, and then they have nothing to wait for.
pub spec fn graduates_wait(before: Club, after: Club) -> Bool {
  every member: Name {
    if before.stands(member, :graduating)
        and (after.stands(member, :graduating) or after.stands(member, :graduated)) {
      waits_for_confirmation(before, after, member)
    }
  }
}

// **Vital accounts.** While an account is vital and has a way in, no graduate comes off it until
// two different members who are staying have each confirmed it. Every command keeps to
// `graduates_wait` but a rename, which takes nobody off an account.
pub proof fn a_vital_account_waits_for_two(before: Club, after: Club, graduate: Name, name: Name) {
  require graduates_wait(before, after), before.stands(graduate, :graduating)
  require after.stands(graduate, :graduating) or after.stands(graduate, :graduated)
  require before.accounts.has(name), before.accounts[name].is_vital, before.can_reach(name)
  require is_tied_to(before.accounts[name], graduate)
  claim after.accounts.get(name) is some(now)
    and (keeps_ties(before.accounts[name], now, graduate) or any first in now.holders {
      any second in now.holders {
        first != second
          and after.stands(first, :staying)
          and after.stands(second, :staying)
          and before.has_confirmed(first, name)
          and before.has_confirmed(second, name)
      }
    })
}

// Only the mark that their farewell left stops a graduate's token, so it lasts as long as the
// token.
pub spec fn graduates_stay_out(before: Club, after: Club, token_owners: Set<Name>) -> Bool {
  every member: Name {
    if before.stands(member, :graduated) and token_owners.has(member) {
      after.stands(member, :graduated)
    }
  }
}

// Whether each member still has their name, unless they're among what was forgotten.
spec fn keeps_members(before: Club, after: Club, forgotten: [Fact]) -> Bool {
  every member: Name {
    if before.members.has(member) { after.members.has(member) or forgotten.has(:member(member)) }
  }
}

// Whether each vital account is still there and still vital, unless its mark was forgotten.
spec fn keeps_marks(before: Club, after: Club, forgotten: [Fact]) -> Bool {
  every name, was in before.accounts {
    if was.is_vital and not forgotten.has(:vital(name)) {
      after.accounts.get(name) is some(now) and now.is_vital
    }
  }
}

// Whether the member has kept all their ties, to accounts that have a way in or not.
pub spec fn keeps_all_ties(before: Club, after: Club, member: Name) -> Bool {
  every name, was in before.accounts {
    if is_tied_to(was, member) {
      after.accounts.get(name) is some(now) and keeps_ties(was, now, member)
    }
  }
}

pub spec fn keeps_access(before: Club, after: Club) -> Bool {
  every name: Name {
    if before.can_reach(name) { after.can_reach(name) }
  }
}

pub spec fn is_newly_confirmed(before: Club, after: Club, member: Name, name: Name) -> Bool {
  after.has_confirmed(member, name) and not before.has_confirmed(member, name)
}

pub spec fn confirms_nothing(before: Club, after: Club) -> Bool {
  every name: Name {
    every member: Name { not is_newly_confirmed(before, after, member, name) }
  }
}

pub spec fn differs_only_in_roles(before: Club, after: Club) -> Bool {
  identical(after.members, before.members) and every name: Name {
    match (before.accounts.get(name), after.accounts.get(name)) {
      (some(was), some(now)) => now.holders == was.holders
        and now.recoveries == was.recoveries
        and now.is_vital == was.is_vital
      (none, none) => true
      else => false
    }
  }
}

// ## What each step does

pub spec fn Club.is_ready_for(self, user: Name, step: Step) -> Bool {
  match step {
    :choose(name, role, member) => @awaits_handover(name)
      and @stands(member, :staying)
      and @accounts.get(name) is some(account)
      and is_open_to(account, role, member)
    :confirm(name) => @awaits_handover(name) and @has_a_role(user, name)
    :remove(members, name) => @is_ready_to_remove(members, name)
    :farewell(member) => {
      @stands(member, :graduated)
        or (@stands(member, :graduating)
          and every _, account in @accounts { not is_tied_to(account, member) })
    }
  }
}

// Only a vital account has a deputy, and nobody has both roles.
pub spec fn is_open_to(account: Account, role: Role, member: Name) -> Bool {
  match role {
    :successor => account.deputy?.member != member
    :deputy => account.is_vital and account.successor?.member != member
  }
}

pub spec fn Club.has_a_role(self, member: Name, name: Name) -> Bool {
  @accounts.get(name) is some(account)
    and (account.successor?.member == member or account.deputy?.member == member)
}

spec fn keeps_other_role(was: Account, now: Account, role: Role) -> Bool {
  if role is :successor { now.deputy == was.deputy } else { now.successor == was.successor }
}

// A removal that finds nothing to remove is accepted too, so that it can be sent again.
spec fn Club.is_ready_to_remove(self, members: [Name], name: Name) -> Bool {
  account = @accounts.get(name) else return false
  (every member in members { @stands(member, :graduating) })
    and (@is_handed_over(account, account)
      or not @can_reach(name)
      or every member in members { not is_tied_to(account, member) })
}

spec fn differs_only_at(before: Club, after: Club, name: Name) -> Bool {
  identical(after.members, before.members) and every other: Name {
    other == name or after.accounts.get(other) == before.accounts.get(other)
  }
}

pub spec fn is_confirmation(before: Club, after: Club, user: Name, name: Name) -> Bool {
  differs_only_at(before, after, name)
    and before.accounts.get(name) is some(was)
    and after.accounts.get(name) is some(now)
    and now.recoveries == was.recoveries
    and now.is_vital == was.is_vital
    and now.successor == confirmed_if_theirs(was.successor, user)
    and now.deputy == confirmed_if_theirs(was.deputy, user)
    and every holder: Name {
      now.holders.has(holder) == (was.holders.has(holder) or holder == user)
    }
}

spec fn confirmed_if_theirs(chosen: Appointee?, user: Name) -> Appointee? {
  if chosen?.member == user { Appointee { member: user, has_confirmed: true } } else { chosen }
}

pub spec fn is_removal(before: Club, after: Club, members: [Name], name: Name) -> Bool {
  differs_only_at(before, after, name)
    and before.accounts.get(name) is some(was)
    and after.accounts.get(name) is some(now)
    and now.is_vital == was.is_vital
    and ((now.successor == was.successor and now.deputy == was.deputy)
      or not after.is_tied_to_a_graduate(now))
    and (every holder: Name {
      now.holders.has(holder) == (was.holders.has(holder) and not members.has(holder))
    })
    and every recovery: Recovery {
      now.recoveries.has(recovery)
        == (was.recoveries.has(recovery)
          and every member in recovery.members { not members.has(member) })
    }
}

pub spec fn is_farewell(before: Club, after: Club, member: Name) -> Bool {
  identical(after.accounts, before.accounts)
    and after.stands(member, :graduated)
    and every other: Name {
      other == member or after.members.get(other) == before.members.get(other)
    }
}

// ## What a rename does

// A member may take a graduate's name, if that has no token.
pub spec fn Club.may_rename(self, old_name: Name, new_name: Name, token_owners: Set<Name>) -> Bool {
  @knows(old_name)
    and not @stands(old_name, :graduated)
    and not @has_a_token(old_name, token_owners)
    and not @is_in_use(new_name)
    and not (@stands(new_name, :graduated)
      and (token_owners.has(new_name) or not @members.has(old_name)))
    and is_all_visible(new_name)
}

spec fn Club.is_in_use(self, name: Name) -> Bool {
  @accounts.has(name) or @stands(name, :staying) or @stands(name, :graduating)
}

// Whether the club is just as it was, but with a name that wasn't in use in place of another.
pub spec fn is_renaming(before: Club, after: Club, old_name: Name, new_name: Name) -> Bool {
  old_name != new_name
    and not before.is_in_use(new_name)
    and not before.stands(old_name, :graduated)
    and not after.knows(old_name)
    and after.members.get(new_name) == before.members.get(old_name)
    and after.accounts.has(new_name) == before.accounts.has(old_name)
    and (every name: Name {
      if name != old_name and name != new_name {
        after.members.get(name) == before.members.get(name)
          and after.accounts.has(name) == before.accounts.has(name)
      }
    })
    and every name, was in before.accounts {
      after.accounts.get(renamed(name, old_name, new_name)) is some(now)
        and is_carried_over(was, now, old_name, new_name)
    }
}

spec fn Club.mentions(self, name: Name) -> Bool {
  @knows(name) or any _, account in @accounts {
    is_tied_to(account, name)
      or account.successor?.member == name
      or account.deputy?.member == name
      or any recovery in account.recoveries { recovery.accounts.has(name) }
  }
}

pub spec fn are_same_people(
  people: Set<Name>,
  renamed_people: Set<Name>,
  old_name: Name,
  new_name: Name,
) -> Bool {
  every member: Name {
    member == new_name
      or renamed_people.has(renamed(member, old_name, new_name)) == people.has(member)
  }
}

// Whoever could get into an account still can, by the new name, and nobody else.
pub proof fn a_rename_changes_no_access(
  before: Club,
  after: Club,
  old_name: Name,
  new_name: Name,
  people: Set<Name>,
  renamed_people: Set<Name>,
) {
  require before.is_sound(), is_renaming(before, after, old_name, new_name)
  require are_same_people(people, renamed_people, old_name, new_name)
  claim every name, _ in before.accounts {
    has_way_in(after.accounts, renamed_people, renamed(name, old_name, new_name))
      == has_way_in(before.accounts, people, name)
  }

  claim every name, was in before.accounts {
    is_held(after.accounts[renamed(name, old_name, new_name)], renamed_people)
      == is_held(was, people)
  }

  prove every name, _ in before.accounts {
    every chain: Chain {
      opens_within(after.accounts, renamed_people, renamed(name, old_name, new_name), chain.depth)
        == opens_within(before.accounts, people, name, chain.depth)
    }
  } by {
    chains_are_renamed(before, after, old_name, new_name, people, renamed_people, name, chain.depth)
  }
}
