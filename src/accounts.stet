// An account is anything that can be held or recovered, such as a mailbox or some backup codes.
import ./names { Name }

// One way to get back into an account, which takes all of these together. A member stands for what
// can't be handed on, such as their phone or their ID. Both lists are sorted.
pub data Recovery { members: List<Name>, accounts: List<Name> }
  where not (members.is_empty() and accounts.is_empty())

pub fn Recovery.needs(self) -> List<Name> { @members + @accounts }

pub fn Recovery.spelled(self) -> Text { @needs().join(" + ") }

// Any one holder can get in alone, and so can any one recovery.
pub data Account { holders: List<Name> = [], recoveries: List<Recovery> = [] }
