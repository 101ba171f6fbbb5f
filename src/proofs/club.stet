// Lemmas about a change to a club. They help other proofs, and state no rule of their own.
part of club

pub proof fn reach_ignores_roles(before: Club, after: Club) {
  require differs_only_in_roles(before, after)
  claim every name: Name { after.can_reach(name) == before.can_reach(name) }

  access.access_is_kept(before.accounts, before.present(), after.accounts, after.present())
  access.access_is_kept(after.accounts, after.present(), before.accounts, before.present())
}

proof fn removal_keeps_soundness(before: Club, after: Club, members: [Name], name: Name) {
  require is_removal(before, after, members, name)
  require every member in members { before.stands(member, :graduating) }
  require after.awaits_handover(name)
    or (after.accounts[name].successor is none and after.accounts[name].deputy is none)
  claim if before.is_sound() { after.is_sound() }
}
