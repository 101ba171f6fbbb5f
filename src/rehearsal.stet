// Tries out a graduation without changing the club.
import graph
import ./access { has_way_in, ways_in, works }
import ./accounts { Recovery, renamed }
import ./club { Club, a_rename_changes_no_access, is_renaming }
import ./names { Name }

pub type Fate =
  | kept                // Someone who stays holds it.
  | regained(Recovery)  // Those who stay could recover it.
  | lost                // It has a way in now, but wouldn't afterward.
  | lost_already        // It has no way in even now.

pub fn Fate.is_safe(self) -> Bool {
  claim result == (self is not :lost | :lost_already)

  self is :kept | :regained(_)
}

pub data Rehearsal { remaining: Set<Name>, fates: Map<Name, Fate> }

// Leaves out the graduating members, and also those in `others`.
pub fn rehearse(club: Club, others: [Name]) -> Rehearsal {
  claim every name: Name {
    result.remaining.has(name)
      == (club.members.get(name) is some(:staying) and not others.has(name))
  }

  claim every name: Name { result.fates.has(name) == club.accounts.has(name) }
  claim every name, fate in result.fates {
    fate.is_safe() == has_way_in(club.accounts, result.remaining, name)
  }

  claim every name, fate in result.fates {
    if not fate.is_safe() {
      (fate is :lost) == has_way_in(club.accounts, club.present(), name)
    }
  }

  // What it says to do would work.
  claim every name, fate in result.fates {
    match fate {
      :kept => works(club.accounts, result.remaining, name, :held)
      :regained(recovery) => works(club.accounts, result.remaining, name, :recovered(recovery))
      :lost | :lost_already => true
    }
  }

  var remaining = Set<Name>()
  for name, standing in club.members {
    if standing is :staying and not others.has(name) { remaining.add(name) }
  }

  now = ways_in(club.accounts, club.present())
  afterward = ways_in(club.accounts, remaining)
  var fates = Map<Name, Fate>()
  for name, _ in club.accounts {
    fates[name] = match afterward.get(name) {
      some(:held) => :kept
      some(:recovered(recovery)) => :regained(recovery)
      none => if now.has(name) { :lost } else { :lost_already }
    }
  }

  Rehearsal { remaining, fates }
}

// **Renames.** A rehearsal finds the same fate for each account as it did before, whoever is left
// out.
pub proof fn a_rename_changes_no_fate(
  before: Club,
  after: Club,
  old_name: Name,
  new_name: Name,
  others: [Name],
  renamed_others: [Name],
) {
  require before.is_sound(), is_renaming(before, after, old_name, new_name)
  require every member: Name {
    member == new_name
      or renamed_others.has(renamed(member, old_name, new_name)) == others.has(member)
  }

  claim every name, was in rehearse(before, others).fates {
    rehearse(after, renamed_others).fates.get(renamed(name, old_name, new_name)) is some(now)
      and is_same_fate(was, now)
  }

  spec remaining = rehearse(before, others).remaining
  spec renamed_remaining = rehearse(after, renamed_others).remaining
  a_rename_changes_no_access(before, after, old_name, new_name, remaining, renamed_remaining)
  a_rename_changes_no_access(before, after, old_name, new_name, before.present(), after.present())
}

spec fn is_same_fate(was: Fate, now: Fate) -> Bool {
  if was is :regained(_) { now is :regained(_) } else { now == was }
}

// Whether a recovery could still call on this member or account.
pub fn Rehearsal.has(self, need: Name) -> Bool {
  @remaining.has(need) or (@fates.get(need) is some(fate) and fate.is_safe())
}

// Returns the groups of lost accounts in which each one's recovery needs another, or itself.
pub fn Rehearsal.circles(self, club: Club) -> List<List<Name>> {
  lost = club.accounts.keys().filter(name => not @has(name))
  links = club.recovery_links().filter(((name, need)) => not @has(name) and not @has(need))
  graph.strongly_connected_components(lost, links)
    .filter(group => group.size > 1 or links.has((group[0], group[0])))
    .map(group => group.sorted())
}
