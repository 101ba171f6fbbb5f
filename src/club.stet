// A club as its maintainers have described it. Only this module can change one.
import ./names { Name }
import ./refusal { Refusal }

const max_members = 500

pub type Standing = staying

pub type Club { pub readonly members: Map<Name, Standing> = Map() }

pub fn Club.new(take members: Map<Name, Standing>) -> Club { Club { members } }

// One thing that a maintainer can say about the club.
pub type Fact = member(Name)

// Saying something twice does no harm, so a command whose reply was lost can be sent again.
pub fn Club.describe(edit self, fact: Fact) {
  match fact {
    :member(name) => @add_member(name)
  }
}

fn Club.add_member(edit self, name: Name) {
  if @members.has(name) { return }
  if @members.size >= max_members { fail Refusal.too_many(max_members, "members") }
  @members[name] = :staying
}
