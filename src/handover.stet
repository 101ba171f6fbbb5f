// The steps that hand an account from graduating members to a successor.
part of club

pub type Step = choose(account: Name, successor: Name) | confirm(account: Name)

// `user` is the person who is signed in.
pub fn Club.take_step(edit self, user: Name, step: Step) {
  // **Confirmations.** Only the chosen successor can confirm, and only for themselves.
  claim every name, account in @accounts {
    if account.confirmed_by() is some(member) and not (old self).has_confirmed(member, name) {
      member == user
        and step == :confirm(name)
        and (old @accounts).get(name)?.successor?.member == user
    }
  }

  match step {
    :choose(name, successor) => @choose(name, successor)
    :confirm(name) => @confirm(user, name)
  }
}

// Whether a graduating member holds the account, or is needed to recover it.
pub fn Club.needs_handover(self, account: Account) -> Bool {
  account.holders.any(holder => @is_graduating(holder))
    or account.recoveries.any(recovery => recovery.members.any(member => @is_graduating(member)))
}

spec fn Club.has_confirmed(self, member: Name, name: Name) -> Bool {
  @accounts.get(name) is some(account) and account.confirmed_by() == member
}

// A new successor has to confirm, even if the last one had.
fn Club.choose(edit self, name: Name, member: Name) {
  var account = @account(name)
  @check_member(member)
  if @is_graduating(member) { fail Refusal.graduating_successor(member) }
  if not @needs_handover(account) { fail Refusal.no_handover(name) }
  if account.successor?.member == member { return }

  account.successor = Successor { member, has_confirmed: false }
  @accounts[name] = account
}

fn Club.confirm(edit self, user: Name, name: Name) {
  var account = @account(name)
  if not @needs_handover(account) { fail Refusal.no_handover(name) }
  successor = account.successor?.member else fail Refusal.no_successor(name)
  if user != successor { fail Refusal.not_the_successor(name, successor) }

  account.holders.push_unique(user)
  account.successor = Successor { member: user, has_confirmed: true }
  @accounts[name] = account
}
