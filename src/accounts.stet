// An account is anything that can be held or recovered, such as a mailbox or some backup codes.
import ./names { Name }

// One way to get back into an account, which takes all of these together. A member stands for what
// can't be handed on, such as their phone or their ID. Both lists are sorted.
pub data Recovery { members: List<Name>, accounts: List<Name> }
  where not (members.is_empty() and accounts.is_empty())

pub fn Recovery.needs(self) -> List<Name> { @members + @accounts }

pub fn Recovery.needs_any_of(self, people: [Name]) -> Bool {
  @members.any(member => people.has(member))
}

pub fn Recovery.spelled(self) -> Text { @needs().join(" + ") }

// A vital account is taken over by a deputy as well as a successor.
pub type Role = successor | deputy

pub fn Role.other(self) -> Role {
  if self is :successor { :deputy } else { :successor }
}

// A member who is to take an account over, in either role. There's one only while a handover is
// under way, so an earlier year's confirmation can't be used for this year's.
pub data Appointee { member: Name, has_confirmed: Bool }

// Any one holder can get in alone, and so can any one recovery.
pub data Account {
  holders: List<Name> = [],
  recoveries: List<Recovery> = [],
  successor: Appointee? = none,
  is_vital: Bool = false,
  deputy: Appointee? = none,
} where deputy is none or (is_vital and deputy?.member != successor?.member)

// Whether the member holds the account, or is named in one of its recoveries. The rules use this,
// and the code uses `relies_on`.
pub spec fn is_tied_to(account: Account, member: Name) -> Bool {
  account.holders.has(member) or any recovery in account.recoveries { recovery.members.has(member) }
}

pub fn Account.relies_on(self, member: Name) -> Bool {
  claim result == is_tied_to(self, member)

  @holders.has(member) or @recoveries.any(recovery => recovery.members.has(member))
}

// How many names are in its holders and recoveries.
pub fn Account.name_count(self) -> Int {
  @holders.size + @recoveries.sum(recovery => recovery.members.size + recovery.accounts.size)
}

// The rules use this, and the code uses `chosen`.
pub spec fn in_role(account: Account, role: Role) -> Appointee? {
  if role is :successor { account.successor } else { account.deputy }
}

pub fn Account.chosen(self, role: Role) -> Appointee? {
  claim result == in_role(self, role)

  match role {
    :successor => @successor
    :deputy => @deputy
  }
}

pub fn Account.set_chosen(edit self, role: Role, take chosen: Appointee?) {
  match role {
    :successor => @successor = chosen
    :deputy => @deputy = chosen
  }
}

// The roles that a handover has to fill.
pub fn Account.roles(self) -> List<Role> {
  if @is_vital { [:successor, :deputy] } else { [:successor] }
}

pub fn Account.role_of(self, member: Name) -> Role? {
  if @successor?.member == member { return :successor }
  if @deputy?.member == member { :deputy } else { none }
}

pub fn Account.clear_roles(edit self) {
  @deputy = none
  @successor = none
}

pub fn Account.confirmed_by(self, role: Role) -> Name? {
  claim every member: Name {
    (result == member) == (in_role(self, role) == some(Appointee { member, has_confirmed: true }))
  }

  if @chosen(role) is some(chosen) and chosen.has_confirmed { chosen.member } else { none }
}

// ## Renaming

// Replaces a member's or an account's name wherever this account has it.
pub fn Account.rename(edit self, old_name: Name, new_name: Name) {
  claim is_carried_over(old self, self, old_name, new_name)

  replace_name(edit @holders, old_name, new_name)
  for edit recovery in @recoveries { recovery.rename(old_name, new_name) }
  if @role_of(old_name) is some(role) {
    @set_chosen(role, Appointee {
      member: new_name,
      has_confirmed: @confirmed_by(role) is not none,
    })
  }
}

fn Recovery.rename(edit self, old_name: Name, new_name: Name) {
  claim has_renamed_needs(old self, self, old_name, new_name)

  replace_name(edit @members, old_name, new_name)
  replace_name(edit @accounts, old_name, new_name)
  @members.sort()
  @accounts.sort()
}

fn replace_name(edit names: [Name], old_name: Name, new_name: Name) {
  claim is_renamed_list(old names, names, old_name, new_name)

  for edit name in names {
    if name == old_name { name = new_name }
  }
}

pub spec fn renamed(name: Name, old_name: Name, new_name: Name) -> Name {
  if name == old_name { new_name } else { name }
}

// Whether `now` is the same account as `was`, but for the name.
pub spec fn is_carried_over(was: Account, now: Account, old_name: Name, new_name: Name) -> Bool {
  is_renamed_list(was.holders, now.holders, old_name, new_name)
    and now.is_vital == was.is_vital
    and now.successor == renamed_role(was.successor, old_name, new_name)
    and now.deputy == renamed_role(was.deputy, old_name, new_name)
    and now.recoveries.size == was.recoveries.size
    and every at in 0..was.recoveries.size {
      has_renamed_needs(was.recoveries[at], now.recoveries[at], old_name, new_name)
    }
}

spec fn renamed_role(chosen: Appointee?, old_name: Name, new_name: Name) -> Appointee? {
  was = try chosen
  Appointee { ..was, member: renamed(was.member, old_name, new_name) }
}

pub spec fn has_renamed_needs(
  was: Recovery,
  now: Recovery,
  old_name: Name,
  new_name: Name,
) -> Bool {
  is_renamed_list(was.members, now.members, old_name, new_name)
    and is_renamed_list(was.accounts, now.accounts, old_name, new_name)
}

spec fn is_renamed_list(was: [Name], now: [Name], old_name: Name, new_name: Name) -> Bool {
  now.size == was.size and every name: Name {
    now.has(name)
      == ((name != old_name and was.has(name)) or (name == new_name and was.has(old_name)))
  }
}
