// Carries out the requests that change the club.
import ./access { ways_in }
import ./checklist {
  choose_successors, has_successors, is_plan, is_stuck, leaves_last, left_exposed,
  names_what_is_exposed, names_who_needs_tokens, needing_tokens, remaining_steps,
}
import ./club {
  Club, Fact, Step, confirms_nothing, graduates_stay_out, graduates_wait, is_renaming, keeps_access,
  keeps_all_ties, keeps_marks, keeps_members, reach_ignores_roles,
}
import ./names { Name }
import ./protocol { Command, Reply }
import ./refusal { Refusal }
import ./reports

part proofs/commands

// What a command has to keep to, even one that's made of several changes.
pub spec fn follows_the_rules(
  before: Club,
  after: Club,
  user: Name,
  command: Command,
  token_owners: Set<Name>,
) -> Bool {
  (after.is_sound() or not before.is_sound())
    and not before.stands(user, :graduated)
    and graduates_stay_out(before, after, token_owners)
    and members_keep_their_tokens(before, after, command, token_owners)
    and confirms_in_person(before, after, user, command, token_owners)
    and match command {
      :rename(old_name, new_name) => is_renaming(before, after, old_name, new_name)
      :describe(_) => graduates_wait(before, after) and keeps_marks(before, after, [])
      :forget(facts) => graduates_wait(before, after) and keeps_marks(before, after, facts)
      :checklist | :step(_) => graduates_wait(before, after)
        and keeps_marks(before, after, [])
        and keeps_access(before, after)
    }
}

// **Tokens.** A token acts for the member who has its name, and only their farewell stops it. So
// that name stays theirs until they're forgotten.
spec fn members_keep_their_tokens(
  before: Club,
  after: Club,
  command: Command,
  token_owners: Set<Name>,
) -> Bool {
  every member: Name {
    if before.has_a_token(member, token_owners) {
      after.members.has(member) or takes_back(command, :member(member))
    }
  }
}

spec fn takes_back(command: Command, fact: Fact) -> Bool {
  command is :forget(facts) and facts.has(fact)
}

// **Confirmations.** Each one was there before, or has just been typed by the member whose it is.
// One that a token made never passes to another name.
spec fn confirms_in_person(
  before: Club,
  after: Club,
  user: Name,
  command: Command,
  token_owners: Set<Name>,
) -> Bool {
  every name: Name {
    every member: Name {
      if after.has_confirmed(member, name) {
        account = name_before(command, name)
        confirmer = name_before(command, member)
        before.has_confirmed(member, account)
          or (before.has_confirmed(confirmer, account)
            and not before.has_a_token(confirmer, token_owners))
          or (member == user and command == :step(:confirm(name)) and before.has_a_role(user, name))
      }
    }
  }
}

spec fn name_before(command: Command, name: Name) -> Name {
  if command is :rename(old_name, new_name) and name == new_name { old_name } else { name }
}

// If this fails, discard the club, since part of the command may have been carried out.
pub fn run(edit club: Club, user: Name, command: Command, token_owners: Set<Name>) -> Reply {
  claim if succeeds {
    follows_the_rules(old club, club, user, command, token_owners)
  }

  // A rename and the handover's commands are refused only for a reason.
  spec may_ask = not (old club).stands(user, :graduated)
  claim if command is :step(step) {
    succeeds == (may_ask and (old club).is_ready_for(user, step))
  }

  claim if command is :rename(old_name, new_name) {
    succeeds == (may_ask and (old club).may_rename(old_name, new_name, token_owners))
  }

  claim if command is :checklist { succeeds == (may_ask and not is_stuck(old club)) }

  // The step that's taken is the one asked for, and the checklist that's shown is a whole plan.
  claim if succeeds and command is :step(step) { Club.take_step(_, user, step) returned _ }
  claim if succeeds and command is :checklist {
    any reports.numbered_steps(shown, steps, tokenless, exposed) returned reply {
      identical(reply, result)
        and identical(shown, club)
        and has_successors(shown)
        and is_plan(shown, steps)
        and leaves_last(user, steps)
        and names_who_needs_tokens(tokenless, shown, steps, token_owners)
        and names_what_is_exposed(exposed, shown, steps)
    }
  }

  claim before choose_successors(_, _, owners) { identical(owners, token_owners) }

  // An open connection can outlast its user's graduation.
  club.check_maintainer(user)
  match command {
    :describe(facts) => describe(edit club, facts, token_owners)
    :forget(facts) => forget(edit club, facts)
    :rename(old_name, new_name) => {
      club.rename(old_name, new_name, token_owners)
      Reply { summary: "{old_name} is now {new_name}" }
    }
    :checklist => {
      choose_successors(edit club, user, token_owners)
      proof reach_ignores_roles(old club, club)
      steps = remaining_steps(club, user)
      tokenless = needing_tokens(club, steps, token_owners)
      reports.numbered_steps(club, steps, tokenless, left_exposed(club, steps))
    }
    :step(step) => {
      club.take_step(user, step)
      Reply { summary: what_was_done(user, step) }
    }
  }
}

fn describe(edit club: Club, facts: [Fact], token_owners: Set<Name>) -> Reply {
  claim if succeeds {
    takes_no_step(old club, club)
      and forgets_only(old club, club, [])
      and graduates_stay_out(old club, club, token_owners)
  }

  // A token can't say whether it's the graduate's or their namesake's.
  at_fault =
    token_owners.keys().filter(name => club.has_graduated(name) and facts.has(:member(name)))
  if at_fault.min() is some(name) { fail Refusal.still_has_a_token(name) }

  for fact in facts {
    invariant graduates_stay_out(old club, club, token_owners) and forgets_only(old club, club, [])
    invariant (club.is_sound() or not (old club).is_sound()) and confirms_nothing(old club, club)
    invariant every member: Name { keeps_all_ties(old club, club, member) }

    club.describe(fact)
  }

  Reply { summary: "noted" }
}

spec fn takes_no_step(before: Club, after: Club) -> Bool {
  (after.is_sound() or not before.is_sound())
    and graduates_wait(before, after)
    and confirms_nothing(before, after)
}

spec fn forgets_only(before: Club, after: Club, facts: [Fact]) -> Bool {
  keeps_members(before, after, facts) and keeps_marks(before, after, facts)
}

// Warns of each account that the correction leaves with no way in.
fn forget(edit club: Club, facts: [Fact]) -> Reply {
  claim if succeeds {
    takes_no_step(old club, club) and forgets_only(old club, club, facts)
  }

  claim every member: Name {
    if succeeds and (old club).stands(member, :graduated) { club.stands(member, :graduated) }
  }

  before = ways_in(club.accounts, club.present())
  for fact in facts {
    invariant forgets_only(old club, club, facts)
    invariant (club.is_sound() or not (old club).is_sound()) and confirms_nothing(old club, club)
    invariant every member: Name {
      if club.stands(member, :graduating) or club.stands(member, :graduated) {
        club.members.get(member) == (old club).members.get(member)
      }
    }

    invariant every member: Name {
      if club.stands(member, :graduating) { keeps_all_ties(old club, club, member) }
    }

    club.forget(fact)
  }

  after = ways_in(club.accounts, club.present())
  stranded = club.accounts.keys().filter(name => before.has(name) and not after.has(name))
  Reply { lines: stranded.map(name => "Warning: {name} now has no way in"), summary: "forgotten" }
}

fn what_was_done(user: Name, step: Step) -> Text {
  match step {
    :choose(name, role, member) => "{member} is the {role.name} for {name}"
    :confirm(name) => "{user} has confirmed access to {name}"
    :remove(members, name) => "{name} no longer relies on {members.join(", ")}"
    :farewell(member) => "{member} has graduated"
  }
}
