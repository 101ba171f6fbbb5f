// Tries out a graduation without changing the club.
import graph
import ./access { has_way_in, ways_in, works }
import ./accounts { Recovery }
import ./club { Club }
import ./names { Name }

pub type Fate =
  | kept                // Someone who stays holds it.
  | regained(Recovery)  // Those who stay could recover it.
  | lost                // It has a way in now, but wouldn't afterward.
  | lost_already        // It has no way in even now.

pub fn Fate.is_safe(self) -> Bool {
  claim result == (self is not :lost | :lost_already)

  self is :kept | :regained(_)
}

pub data Rehearsal { remaining: Set<Name>, fates: Map<Name, Fate> }

// Leaves out the graduating members, and also those in `others`.
pub fn rehearse(club: Club, others: [Name]) -> Rehearsal {
  claim every name: Name {
    result.remaining.has(name)
      == (club.members.get(name) is some(:staying) and not others.has(name))
  }

  claim every name: Name { result.fates.has(name) == club.accounts.has(name) }
  claim every name, fate in result.fates {
    fate.is_safe() == has_way_in(club.accounts, result.remaining, name)
  }

  claim every name, fate in result.fates {
    if not fate.is_safe() {
      (fate is :lost) == has_way_in(club.accounts, club.present(), name)
    }
  }

  // What it says to do would work.
  claim every name, fate in result.fates {
    match fate {
      :kept => works(club.accounts, result.remaining, name, :held)
      :regained(recovery) => works(club.accounts, result.remaining, name, :recovered(recovery))
      :lost | :lost_already => true
    }
  }

  var remaining = Set<Name>()
  for name, standing in club.members {
    if standing is :staying and not others.has(name) { remaining.add(name) }
  }

  now = ways_in(club.accounts, club.present())
  afterward = ways_in(club.accounts, remaining)
  var fates = Map<Name, Fate>()
  for name, _ in club.accounts {
    fates[name] = match afterward.get(name) {
      some(:held) => :kept
      some(:recovered(recovery)) => :regained(recovery)
      none => if now.has(name) { :lost } else { :lost_already }
    }
  }

  Rehearsal { remaining, fates }
}

// Whether a recovery could still call on this member or account.
pub fn Rehearsal.has(self, need: Name) -> Bool {
  @remaining.has(need) or (@fates.get(need) is some(fate) and fate.is_safe())
}

// Returns the groups of lost accounts in which each one's recovery needs another, or itself.
pub fn Rehearsal.circles(self, club: Club) -> List<List<Name>> {
  lost = club.accounts.keys().filter(name => not @has(name))
  links = club.recovery_links().filter(((name, need)) => not @has(name) and not @has(need))
  graph.strongly_connected_components(lost, links)
    .filter(group => group.size > 1 or links.has((group[0], group[0])))
    .map(group => group.sorted())
}
