// Carries out the requests that change the club.
import ./access { ways_in }
import ./checklist {
  are_roles_filled, fill_roles, is_plan, is_stuck, leaves_last, left_exposed, names_what_is_exposed,
  names_who_needs_tokens, needing_tokens, remaining_items,
}
import ./club {
  Club, Command, Fact, Step, follows_the_rules, graduates_stay_out, keeps_all_ties, name_before,
  reach_ignores_roles, takes_no_step,
}
import ./names { Name }
import ./protocol { Reply }
import ./reports

part proofs/commands

// If this fails, discard the club, since part of the command may have been carried out.
pub fn run(edit club: Club, user: Name, command: Command, token_owners: Set<Name>) -> Reply {
  claim if succeeds {
    follows_the_rules(old club, club, user, command, token_owners)
  }

  // A rename and the handover's commands are refused only for a reason.
  spec may_ask = not (old club).stands(user, :graduated)
  claim if command is :step(step) {
    succeeds == (may_ask and (old club).is_ready_for(user, step))
  }

  claim if command is :rename(old_name, new_name) {
    succeeds == (may_ask and (old club).may_rename(old_name, new_name, token_owners))
  }

  claim if command is :checklist { succeeds == (may_ask and not is_stuck(old club)) }

  // The step that's taken is the one asked for, and the checklist that's shown is a whole plan.
  claim if succeeds and command is :step(step) { Club.take_step(_, user, step) returned _ }
  claim if succeeds and command is :checklist {
    any reports.numbered_items(shown, items, tokenless, exposed) returned reply {
      identical(reply, result)
        and identical(shown, club)
        and are_roles_filled(shown)
        and is_plan(shown, items)
        and leaves_last(user, items)
        and names_who_needs_tokens(tokenless, shown, items, token_owners)
        and names_what_is_exposed(exposed, shown, items)
    }
  }

  claim before fill_roles(_, _, owners) { identical(owners, token_owners) }

  // An open connection can outlast its user's graduation.
  club.check_maintainer(user)
  match command {
    :describe(facts) => describe(edit club, facts, token_owners)
    :forget(facts) => forget(edit club, facts)
    :rename(old_name, new_name) => {
      club.rename(old_name, new_name, token_owners)
      Reply { summary: "{old_name} is now {new_name}" }
    }
    :checklist => {
      fill_roles(edit club, user, token_owners)
      proof reach_ignores_roles(old club, club)
      items = remaining_items(club, user)
      tokenless = needing_tokens(club, items, token_owners)
      reports.numbered_items(club, items, tokenless, left_exposed(club, items))
    }
    :step(step) => {
      club.take_step(user, step)
      Reply { summary: what_was_done(user, step) }
    }
  }
}

fn describe(edit club: Club, facts: [Fact], token_owners: Set<Name>) -> Reply {
  claim if succeeds {
    takes_no_step(old club, club, []) and graduates_stay_out(old club, club, token_owners)
  }

  club.check_graduates_first(facts, token_owners)
  for fact in facts {
    invariant takes_no_step(old club, club, []) and graduates_stay_out(old club, club, token_owners)
    invariant every member: Name { keeps_all_ties(old club, club, member) }

    club.describe(fact, token_owners)
  }

  Reply { summary: "noted" }
}

// Warns of each account that the correction leaves with no way in.
fn forget(edit club: Club, facts: [Fact]) -> Reply {
  claim if succeeds { takes_no_step(old club, club, facts) }
  claim every member: Name {
    if succeeds and (old club).stands(member, :graduated) { club.stands(member, :graduated) }
  }

  before = ways_in(club.accounts, club.present())
  for fact in facts {
    invariant takes_no_step(old club, club, facts)
    invariant every member: Name {
      if club.stands(member, :graduating) or club.stands(member, :graduated) {
        club.members.get(member) == (old club).members.get(member)
      }
    }

    invariant every member: Name {
      if club.stands(member, :graduating) { keeps_all_ties(old club, club, member) }
    }

    club.forget(fact)
  }

  after = ways_in(club.accounts, club.present())
  stranded = club.accounts.keys().filter(name => before.has(name) and not after.has(name))
  Reply { lines: stranded.map(name => "Warning: {name} now has no way in"), summary: "forgotten" }
}

fn what_was_done(user: Name, step: Step) -> Text {
  match step {
    :choose(name, role, member) => "{member} is the {role.name} for {name}"
    :confirm(name) => "{user} has confirmed access to {name}"
    :remove(members, name) => "{name} no longer relies on {members.join(", ")}"
    :farewell(member) => "{member} has graduated"
  }
}
