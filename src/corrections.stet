// Takes back facts that were wrong, or are no longer true. A correction may leave an account with
// no way in, but it's no way around the checklist.
part of club

pub fn Club.forget(edit self, fact: Fact) {
  claim every member: Name {
    if (old self).stands(member, :graduating) { keeps_all_ties(old self, self, member) }
  }

  // It makes nobody a graduate, so the only way past that rule is to unmark them for good.
  claim every member: Name {
    @members.get(member) is none | some(:staying)
      or @members.get(member) == (old @members).get(member)
  }

  // Nor does it undo a farewell.
  claim every member: Name {
    if (old self).stands(member, :graduated) { @stands(member, :graduated) }
  }

  claim keeps_members(old self, self, [fact]) and keeps_marks(old self, self, [fact])

  match fact {
    :member(name) => @forget_member(name)
    :graduating(name) => @forget_graduating(name)
    :account(name) => @forget_account(name)
    :holds(member, name) => @forget_holder(member, name)
    :recover(name, needs) => @forget_recovery(name, needs)
    :vital(name) => @forget_vital(name)
  }
}

fn Club.forget_member(edit self, member: Name) {
  @check_member(member)
  if @is_graduating(member) { fail Refusal.use_the_checklist(member) }
  @check_nothing_relies_on(member)
  @release_roles(member)
  spec released = self
  prove every _, account in @accounts { not is_tied_to(account, member) }
  @members.swap_remove(member)
  prove every other: Name {
    other == member or @members.get(other) == released.members.get(other)
  }

  prove every _, account in @accounts {
    if released.is_tied_to_a_graduate(account) { @is_tied_to_a_graduate(account) }
  }
}

fn Club.forget_graduating(edit self, member: Name) {
  @check_graduating(member)
  @members[member] = :staying
  spec unmarked = self
  for done, name in @accounts.keys() {
    invariant identical(@members, unmarked.members)
    invariant every other: Name { @accounts.has(other) == unmarked.accounts.has(other) }
    invariant every other, now in @accounts {
      unmarked.accounts.get(other) is some(was)
        and now.holders == was.holders
        and now.recoveries == was.recoveries
        and (now.successor is none or now.successor == was.successor)
        and (now.deputy is none or now.deputy == was.deputy)
    }

    invariant every earlier in unmarked.accounts.keys()[..done] {
      (@accounts[earlier].successor is none and @accounts[earlier].deputy is none)
        or unmarked.is_tied_to_a_graduate(unmarked.accounts[earlier])
    }

    if not @needs_handover(@accounts[name]) { @accounts[name].clear_roles() }
  }
}

fn Club.forget_account(edit self, name: Name) {
  if @needs_handover(@account(name)) { fail Refusal.being_handed_over(name) }
  for other, account in @accounts {
    is_needed = account.recoveries.any(recovery => recovery.accounts.has(name))
    if is_needed and other != name { fail Refusal.still_relied_on(name, other) }
  }

  if @accounts[name].is_vital { fail Refusal.still_vital(name) }
  @accounts.swap_remove(name)
}

fn Club.forget_vital(edit self, name: Name) {
  var account = @account(name)
  if not account.is_vital { fail Refusal.not_vital(name) }

  account.deputy = none
  account.is_vital = false
  @accounts[name] = account
}

fn Club.forget_holder(edit self, member: Name, name: Name) {
  var account = @account(name)
  if not account.holders.has(member) { fail Refusal.not_a_holder(member, name) }
  if @is_graduating(member) { fail Refusal.use_the_checklist(member) }

  account.holders.retain(holder => holder != member)
  if account.role_of(member) is some(role) {
    account.set_chosen(role, Appointee { member, has_confirmed: false })
  }

  @accounts[name] = account
}

fn Club.forget_recovery(edit self, name: Name, needs: [Name]) {
  var account = @account(name)
  recovery = @recovery_of(needs)
  position = account.recoveries.find(recovery) else fail Refusal.no_such_recovery(name)
  for member in recovery.members {
    if @is_graduating(member) { fail Refusal.use_the_checklist(member) }
  }

  _ = account.recoveries.remove(position)
  @accounts[name] = account
}
