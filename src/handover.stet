// The steps that hand an account from graduating members to a successor, and to a deputy if it's
// vital.
part of club

pub type Step =
  | choose(account: Name, role: Role, member: Name)
  | confirm(account: Name)
  | remove(members: List<Name>, account: Name)
  | farewell(member: Name)

// `user` is the person who is signed in.
pub fn Club.take_step(edit self, user: Name, step: Step) {
  // **Access.** No step leaves an account that was reachable without a way in.
  claim if fails { identical(self, old self) }
  claim every name: Name {
    if succeeds and has_way_in(old @accounts, (old self).present(), name) {
      has_way_in(@accounts, @present(), name)
    }
  }

  // **Confirmations.** Only the chosen successor or deputy can confirm, and only for themselves.
  claim every name: Name {
    every member: Name {
      if is_newly_confirmed(old self, self, member, name) {
        member == user and step == :confirm(name) and (old self).has_a_role(user, name)
      }
    }
  }

  // Choosing changes who has that role for that account, and nothing else.
  claim if succeeds and step is :choose(name, role, member) {
    identical(@members, old @members)
      and (old @accounts).get(name) is some(was)
      and @accounts.get(name) is some(now)
      and now.holders == was.holders
      and now.recoveries == was.recoveries
      and now.is_vital == was.is_vital
      and in_role(now, role)?.member == member
      and keeps_other_role(was, now, role)
      and identical(@accounts.entry_list(), map_with_entry((old @accounts).entry_list(), name, now))
  }

  // Each of the other steps does just what it says.
  claim if succeeds and step is :confirm(name) { is_confirmation(old self, self, user, name) }
  claim if succeeds and step is :remove(members, name) { is_removal(old self, self, members, name) }
  claim if succeeds and step is :farewell(member) { is_farewell(old self, self, member) }

  // A step is accepted exactly when its turn has come.
  claim succeeds == (old self).is_ready_for(user, step)

  spec before = self
  match step {
    :choose(name, role, member) => @choose(name, role, member)
    :confirm(name) => @confirm(user, name)
    :remove(members, name) => @remove(members, name)
    :farewell(member) => @farewell(member)
  }

  proof access.access_is_kept(before.accounts, before.present(), @accounts, @present())
}

// Whether a graduating member holds the account, or is needed to recover it.
pub fn Club.needs_handover(self, account: Account) -> Bool {
  claim result == @is_tied_to_a_graduate(account)

  account.holders.any(holder => @is_graduating(holder))
    or account.recoveries.any(recovery => recovery.members.any(member => @is_graduating(member)))
}

// Whether a member who is staying holds the account, and has confirmed it in this role.
pub fn Club.is_confirmed(self, account: Account, role: Role) -> Bool {
  claim result == @has_taken_over(in_role(account, role), account)

  account.confirmed_by(role) is some(member) and @is_staying(member) and account.holders.has(member)
}

// The first role whose confirmation the account's graduates still wait for.
pub fn Club.awaited_role(self, account: Account) -> Role? {
  claim (result is none) == @is_handed_over(account, account)

  account.roles().first_where(role => not @is_confirmed(account, role))
}

pub spec fn Club.has_confirmed(self, member: Name, name: Name) -> Bool {
  confirmation = some(Appointee { member, has_confirmed: true })
  @accounts.get(name) is some(account)
    and (account.successor == confirmation or account.deputy == confirmation)
}

// Someone who is new to the role has to confirm, even if the last one had.
fn Club.choose(edit self, name: Name, role: Role, member: Name) {
  var account = @account(name)
  @check_member(member)
  if @is_graduating(member) { fail Refusal.graduating_appointee(member, role) }
  if not @needs_handover(account) { fail Refusal.no_handover(name) }
  if role is :deputy and not account.is_vital { fail Refusal.not_vital(name) }
  if account.role_of(member) is some(current) {
    if current == role { return }
    fail Refusal.has_the_other_role(member, current, name)
  }

  account.set_chosen(role, Appointee { member, has_confirmed: false })
  @accounts[name] = account
}

fn Club.confirm(edit self, user: Name, name: Name) {
  var account = @account(name)
  if not @needs_handover(account) { fail Refusal.no_handover(name) }
  role = account.role_of(user) else {
    successor = account.successor?.member else fail Refusal.no_successor(name)
    fail Refusal.not_the_successor(name, successor, account.deputy?.member)
  }

  account.holders.push_unique(user)
  account.set_chosen(role, Appointee { member: user, has_confirmed: true })
  @accounts[name] = account
}

// Takes graduating members off an account, along with each of its recoveries that needs one of
// them.
fn Club.remove(edit self, members: [Name], name: Name) {
  claim if fails { identical(self, old self) }
  claim succeeds == (old self).is_ready_to_remove(members, name)
  claim if succeeds { is_removal(old self, self, members, name) }
  claim keeps_each_account(old @accounts, (old self).present(), @accounts, (old self).present())

  var account = @account(name)
  for member in members { @check_graduating(member) }
  if not members.any(member => account.relies_on(member)) { return }

  // Nobody could confirm an account that has no way in, so that one doesn't hold a graduate back.
  if @awaited_role(account) is some(role) and ways_in(@accounts, @present()).has(name) {
    fail Refusal.unconfirmed(name, role, account.chosen(role)?.member)
  }

  // An account that a graduate holds has a way in, so that exception is only about recoveries.
  proof access.holding_is_enough(@accounts, @present(), name)
  prove @is_handed_over(account, account)
    or every holder in account.holders { not @is_graduating(holder) }

  account.holders.retain(holder => not members.has(holder))
  account.recoveries.retain(recovery => not recovery.needs_any_of(members))
  if not @needs_handover(account) { account.clear_roles() }
  @accounts[name] = account

  // The account has only lost graduates, so whoever has confirmed still holds it.
  proof removal_keeps_soundness(old self, self, members, name)
}

fn Club.farewell(edit self, member: Name) {
  // A graduate can leave exactly when no account relies on them.
  claim if (old self).is_graduating(member) {
    succeeds == every _, account in old @accounts { not account.relies_on(member) }
  }

  claim if succeeds { @has_graduated(member) } else { identical(self, old self) }
  claim keeps_each_account(old @accounts, (old self).present(), @accounts, @present())

  if @has_graduated(member) { return }
  @check_graduating(member)
  @check_nothing_relies_on(member)
  @members[member] = :graduated
}

fn Club.check_nothing_relies_on(self, member: Name) {
  for name, account in @accounts {
    if account.relies_on(member) { fail Refusal.still_relied_on(member, name) }
  }
}

fn Club.check_graduating(self, name: Name) {
  @check_member(name)
  if not @is_graduating(name) { fail Refusal.not_graduating(name) }
}
