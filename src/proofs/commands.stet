// Follows a confirmation back through any number of commands, to the token that typed it.
part of commands

// A command that was accepted, and the club that it left.
pub spec data Turn { user: Name, command: Command, club: Club }

// **Two people.** While the tokens stay the same, no commands let one token make both of an
// account's confirmations.
pub proof fn no_token_confirms_both_roles(
  start: Club,
  turns: [Turn],
  token_owners: Set<Name>,
  name: Name,
  successor: Name,
  deputy: Name,
) {
  require start.is_sound(), is_session(start, turns, token_owners)
  require club_after(start, turns).accounts.get(name) is some(account)
    and account.confirmed_by(:successor) == successor
    and account.confirmed_by(:deputy) == deputy
  claim if typist(start, turns, successor, name) is some(token) {
    typist(start, turns, deputy, name) != token
  }

  each_confirms_for_themselves(start, turns, token_owners, successor, name)
  each_confirms_for_themselves(start, turns, token_owners, deputy, name)
}

pub spec fn is_session(start: Club, turns: [Turn], token_owners: Set<Name>) -> Bool {
  turn = turns.last() else return true
  earlier = turns[..turns.size - 1]
  is_session(start, earlier, token_owners)
    and token_owners.has(turn.user)
    and follows_the_rules(
      club_after(start, earlier),
      turn.club,
      turn.user,
      turn.command,
      token_owners,
    )
}

pub spec fn club_after(start: Club, turns: [Turn]) -> Club {
  if turns.last() is some(turn) { turn.club } else { start }
}

// Whose command made the confirmation that this member now has, whatever they and the account were
// called then. It's none if that was before these turns.
pub spec fn typist(start: Club, turns: [Turn], member: Name, name: Name) -> Name? {
  turn = try turns.last()
  earlier = turns[..turns.size - 1]
  confirmer = name_before(turn.command, member)
  account = name_before(turn.command, name)
  if not club_after(start, earlier).has_confirmed(confirmer, account) { return turn.user }
  typist(start, earlier, confirmer, account)
}

proof fn each_confirms_for_themselves(
  start: Club,
  turns: [Turn],
  token_owners: Set<Name>,
  member: Name,
  name: Name,
) {
  require start.is_sound(), is_session(start, turns, token_owners)
  claim club_after(start, turns).is_sound()
  claim if club_after(start, turns).has_confirmed(member, name)
      and typist(start, turns, member, name) is some(token) {
    token == member and token_owners.has(token)
  }

  turn = turns.last() else return
  each_confirms_for_themselves(
    start,
    turns[..turns.size - 1],
    token_owners,
    name_before(turn.command, member),
    name_before(turn.command, name),
  )
}
