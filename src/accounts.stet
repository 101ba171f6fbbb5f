// An account is anything that can be held or recovered, such as a mailbox or some backup codes.
import ./names { Name }

// One way to get back into an account, which takes all of these together. A member stands for what
// can't be handed on, such as their phone or their ID. Both lists are sorted.
pub data Recovery { members: List<Name>, accounts: List<Name> }
  where not (members.is_empty() and accounts.is_empty())

pub fn Recovery.needs(self) -> List<Name> { @members + @accounts }

pub fn Recovery.needs_any_of(self, people: [Name]) -> Bool {
  @members.any(member => people.has(member))
}

pub fn Recovery.spelled(self) -> Text { @needs().join(" + ") }

// The member who is to take an account over. There's one only while a handover is under way, so an
// earlier year's confirmation can't be used for this year's.
pub data Successor { member: Name, has_confirmed: Bool }

// Any one holder can get in alone, and so can any one recovery.
pub data Account {
  holders: List<Name> = [],
  recoveries: List<Recovery> = [],
  successor: Successor? = none,
  is_vital: Bool = false,
}

// Whether the member holds the account, or is named in one of its recoveries. The rules use this,
// and the code uses `relies_on`.
pub spec fn is_tied_to(account: Account, member: Name) -> Bool {
  account.holders.has(member) or any recovery in account.recoveries { recovery.members.has(member) }
}

pub fn Account.relies_on(self, member: Name) -> Bool {
  claim result == is_tied_to(self, member)

  @holders.has(member) or @recoveries.any(recovery => recovery.members.has(member))
}

// How many names are in its holders and recoveries.
pub fn Account.name_count(self) -> Int {
  @holders.size + @recoveries.sum(recovery => recovery.members.size + recovery.accounts.size)
}

pub fn Account.confirmed_by(self) -> Name? {
  claim every member: Name {
    (result == member) == (@successor == some(Successor { member, has_confirmed: true }))
  }

  if @successor is some(successor) and successor.has_confirmed { successor.member } else { none }
}
