// The store loads rows in the order of their names, which needn't be the order that a command left
// them in. These lemmas show that the rules don't depend on it.
part of state

spec fn is_same_club(a: Club, b: Club) -> Bool {
  (every name: Name { a.members.get(name) == b.members.get(name) })
    and every name: Name { a.accounts.get(name) == b.accounts.get(name) }
}

proof fn same_club_is_alike(a: Club, b: Club) {
  require is_same_club(a, b)
  claim a.is_sound() == b.is_sound()
  claim every name: Name { a.can_reach(name) == b.can_reach(name) }

  access.access_is_kept(a.accounts, a.present(), b.accounts, b.present())
  access.access_is_kept(b.accounts, b.present(), a.accounts, a.present())
}

proof fn rules_ignore_order(
  before: Club,
  after: Club,
  was: Club,
  now: Club,
  user: Name,
  command: Command,
  token_owners: Set<Name>,
) {
  require is_same_club(before, was), is_same_club(after, now)
  require follows_the_rules(before, after, user, command, token_owners)
  claim follows_the_rules(was, now, user, command, token_owners)

  same_club_is_alike(before, was)
  same_club_is_alike(after, now)
}
