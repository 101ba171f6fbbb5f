// A club as its maintainers have described it. Only this module can change one.
import ./access {
  Chain, has_its_people, has_way_in, is_held, keeps_each_account, opens_within, ways_in,
}
import ./accounts {
  Account, Appointee, Recovery, Role, in_role, is_carried_over, is_tied_to, renamed,
}
import ./names { Name }
import ./refusal { Refusal }

part corrections, handover, renaming, rules, proofs/club, proofs/renaming

const max_members = 500
const max_accounts = 200
const max_recoveries = 10
const max_needs = 8

// Someone who has graduated is remembered, so that their token stops working.
pub type Standing = staying | graduating | graduated

// A member and an account never share a name, so a recovery can name either.
pub type Club {
  pub readonly members: Map<Name, Standing>,
  pub readonly accounts: Map<Name, Account>,
}
  // **Soundness.** No confirmation outlasts its handover, and nothing relies on someone who has
  // left or on an account that's gone.
  claim every method {
    if (old self).is_sound() { @is_sound() }
  }
  // **Waiting.** A graduate comes off an account, as a holder or in a recovery, only once it has
  // been handed over. This and the other claims that leave out `rename` go by name, so it claims
  // instead that it carries all over, and moves nobody off their token.
  claim every method except [rename] {
    every graduate: Name {
      if (old self).stands(graduate, :graduating) {
        waits_for_confirmation(old self, self, graduate)
      }
    }
  }
  // Nothing but a successor's or a deputy's own step counts as a confirmation.
  claim every method except [take_step, confirm, rename] { confirms_nothing(old self, self) }
  // **Marks.** A vital account stays, and stays vital, until its mark is taken back.
  claim every method except [forget, forget_vital, rename] { keeps_marks(old self, self, []) }
  // No new name has an invisible character, though one that was saved earlier may.
  claim every method {
    every name: Name {
      if @knows(name) and not (old self).knows(name) { is_all_visible(name) }
    }
  }

// What one line can ask to have changed. commands.stet carries it out, by the methods here.
pub type Command =
  | describe(List<Fact>)
  | forget(List<Fact>)
  | rename(old_name: Name, new_name: Name)
  | checklist
  | step(Step)

pub fn Club.new(take members: Map<Name, Standing>, take accounts: Map<Name, Account>) -> Club {
  Club { members, accounts }
}

pub fn Club.account(self, name: Name) -> Account {
  @accounts.get(name) else fail Refusal.not_an_account(name)
}

pub fn Club.is_staying(self, name: Name) -> Bool {
  claim result == @stands(name, :staying)

  @members.get(name) is some(:staying)
}

pub fn Club.is_graduating(self, name: Name) -> Bool {
  claim result == @stands(name, :graduating)

  @members.get(name) is some(:graduating)
}

pub fn Club.has_graduated(self, name: Name) -> Bool {
  claim result == @stands(name, :graduated)

  @members.get(name) is some(:graduated)
}

// Anyone with a token is a maintainer until they graduate, even if they aren't a member.
pub fn Club.check_maintainer(self, user: Name) {
  if @has_graduated(user) { fail Refusal.graduated(user) }
}

pub fn Club.check_member(self, name: Name) {
  if not @members.has(name) { fail Refusal.not_a_member(name) }
  if @has_graduated(name) { fail Refusal.graduated(name) }
}

// The members who are here today, whether or not they're graduating.
pub fn Club.present(self) -> Set<Name> {
  claim every name: Name {
    result.has(name) == (@is_staying(name) or @is_graduating(name))
  }

  claim never panics
  claim terminates

  var present = Set<Name>()
  for name, standing in @members {
    // The set can't fill up, so the claims that call this needn't assume that it returns.
    invariant present.size + _rest.size() <= @members.size

    if standing is not :graduated { present.add(name) }
  }

  present
}

// Pairs each account with each account that one of its recoveries needs.
pub fn Club.recovery_links(self) -> List<(Name, Name)> {
  var links = List<(Name, Name)>()
  for name, account in @accounts {
    for recovery in account.recoveries {
      for need in recovery.accounts { links.push((name, need)) }
    }
  }

  links
}

// ## New names

type Bearer = member | account

// Decides whether a name is free, for `member`, `account` and `rename` alike. Only the standing
// that a farewell leaves stops a graduate's token, and a token can't say whether it's the
// graduate's or their namesake's. So a member can take that name only once it has no token.
fn Club.check_name_is_free(self, name: Name, bearer: Bearer, token_owners: Set<Name>) {
  if @accounts.has(name) { fail Refusal.already_an_account(name) }
  if @has_graduated(name) {
    if bearer is :account { fail Refusal.a_graduates_name(name) }
    if token_owners.has(name) { fail Refusal.graduates_token_remains(name) }
  } else if @members.has(name) {
    fail Refusal.already_a_member(name)
  }
}

// `describe` would refuse these names too. This gives them their turn, which is before a line's
// other faults, and in order of name.
pub fn Club.check_graduates_first(self, facts: [Fact], token_owners: Set<Name>) {
  returning = facts.filter_map(fact => {
    if fact is :member(name) and @has_graduated(name) { name } else { none }
  })

  for name in returning.sorted() { @check_name_is_free(name, :member, token_owners) }
}

// This isn't part of parsing, since a saved club may have such a name, which has to stay usable.
fn check_is_visible(name: Name) {
  claim succeeds == is_all_visible(name)

  if name.chars.any(letter => letter is '\u{ad}' | '\u{200b}' | '\u{2060}' | '\u{feff}') {
    fail Refusal.invisible_character(name)
  }
}

// ## Describing

// One thing that a maintainer can say about the club.
pub type Fact =
  | member(Name)
  | graduating(Name)
  | account(Name)
  | holds(member: Name, account: Name)
  | recover(account: Name, needs: List<Name>)
  | vital(Name)

// Saying something twice does no harm, so a command whose reply was lost can be sent again.
pub fn Club.describe(edit self, fact: Fact, token_owners: Set<Name>) {
  claim every member: Name { keeps_all_ties(old self, self, member) }
  claim keeps_members(old self, self, []) and graduates_stay_out(old self, self, token_owners)

  match fact {
    :member(name) => @add_member(name, token_owners)
    :graduating(name) => @mark_graduating(name)
    :account(name) => @add_account(name, token_owners)
    :holds(member, name) => @add_holder(member, name)
    :recover(name, needs) => @add_recovery(name, needs)
    :vital(name) => @mark_vital(name)
  }
}

fn Club.add_member(edit self, name: Name, token_owners: Set<Name>) {
  if @is_staying(name) or @is_graduating(name) { return }
  @check_name_is_free(name, :member, token_owners)

  // A graduate who comes back has their name and their place already.
  if not @members.has(name) {
    check_is_visible(name)
    if @members.size >= max_members { fail Refusal.too_many(max_members, "members") }
  }

  @members[name] = :staying
}

fn Club.mark_graduating(edit self, name: Name) {
  @check_member(name)
  @members[name] = :graduating
  @release_roles(name)
}

fn Club.release_roles(edit self, member: Name) {
  claim identical(@members, old @members)
  claim every name: Name { @accounts.has(name) == (old @accounts).has(name) }
  claim every name, now in @accounts {
    (old @accounts).get(name) is some(was)
      and now.holders == was.holders
      and now.recoveries == was.recoveries
      and now.successor == if was.successor?.member == member { none } else { was.successor }
      and now.is_vital == was.is_vital
      and now.deputy == if was.deputy?.member == member { none } else { was.deputy }
  }

  for _, edit account in @accounts {
    if account.role_of(member) is some(role) { account.set_chosen(role, none) }
  }
}

fn Club.add_account(edit self, name: Name, token_owners: Set<Name>) {
  if @accounts.has(name) { return }
  @check_name_is_free(name, :account, token_owners)
  check_is_visible(name)
  if @accounts.size >= max_accounts { fail Refusal.too_many(max_accounts, "accounts") }
  @accounts[name] = Account {}
}

fn Club.mark_vital(edit self, name: Name) {
  var account = @account(name)
  account.is_vital = true
  @accounts[name] = account
}

fn Club.add_holder(edit self, member: Name, name: Name) {
  @check_member(member)
  var account = @account(name)
  account.holders.push_unique(member)
  @accounts[name] = account
}

fn Club.add_recovery(edit self, name: Name, needs: [Name]) {
  var account = @account(name)
  account.recoveries.push_unique(@recovery_of(needs))
  if account.recoveries.size > max_recoveries {
    fail Refusal.too_many(max_recoveries, "recoveries of an account")
  }

  @accounts[name] = account
}

fn Club.recovery_of(self, needs: [Name]) -> Recovery {
  distinct = Set.of(needs).keys().sorted()
  if distinct.size > max_needs { fail Refusal.too_many(max_needs, "needs in a recovery") }

  var members = List<Name>(), accounts = List<Name>()
  for need in distinct {
    if @accounts.has(need) {
      accounts.push(need)
    } else if @members.has(need) {
      @check_member(need)
      members.push(need)
    } else {
      fail Refusal.unknown_name(need)
    }
  }

  Recovery { members, accounts }
}
