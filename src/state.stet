// The saved club. The rules work on a whole Club, and only the rows that changed are written.
import server/saved_state
import server/store
import ./access
import ./accounts { Account }
import ./club { Club, Command, Standing, follows_the_rules, graduates_wait, is_renaming }
import ./commands
import ./names { Name }
import ./protocol { Reply }

part proofs/state

pub type State {
  members: store.Table<Name, Standing> = store.Table(),
  accounts: store.Table<Name, Account> = store.Table(),
}

pub State is store.Tables

pub State is saved_state.Stored {
  // These are proved for every change to the rows, even one that's added later and goes around
  // Club's methods.
  fn rules(before: State, after: State, edit _tx: saved_state.Tx) {
    proved require if before.is_sound() { after.is_sound() }
    proved require saved_graduates_wait(before, after)
  }
}

// Whether the rows are this club's members and accounts, and no others.
spec fn State.stores(self, club: Club) -> Bool {
  @members.contents() == SpecMap.of(club.members)
    and @accounts.contents() == SpecMap.of(club.accounts)
}

spec fn State.is_sound(self) -> Bool {
  every club: Club {
    if @stores(club) { club.is_sound() }
  }
}

pub proof fn a_new_club_is_sound() { claim State {}.is_sound() }

spec fn saved_graduates_wait(before: State, after: State) -> Bool {
  every was: Club {
    every now: Club {
      if before.stores(was) and after.stores(now) {
        graduates_wait(was, now) or differs_by_a_name(was, now)
      }
    }
  }
}

spec fn differs_by_a_name(before: Club, after: Club) -> Bool {
  any old_name: Name {
    any new_name: Name { is_renaming(before, after, old_name, new_name) }
  }
}

pub const database = saved_state.Database<State>.new()

pub fn State.club(self) -> Club {
  claim @stores(result)

  Club(@members.all().to_map(), @accounts.all().to_map())
}

// How many names the club holds, counting one again for each holding or recovery that it's in.
pub fn State.name_count(self) -> Int {
  @members.size() + @accounts.all().map(row => row.read(account => 1 + account.name_count())).sum()
}

pub fn State.vital_holding_count(self) -> Int {
  @accounts.all()
    .map(row => row.read(account => if account.is_vital { account.holders.size } else { 0 }))
    .sum()
}

pub fn State.carry_out(edit self, user: Name, command: Command, token_owners: Set<Name>) -> Reply {
  // A refused command saves nothing, even if part of it had been carried out.
  claim if fails { identical(self, old self) }

  // What's proved of a command is true of the rows.
  claim every was: Club {
    every now: Club {
      if succeeds and (old self).stores(was) and @stores(now) {
        follows_the_rules(was, now, user, command, token_owners)
      }
    }
  }

  claim if (old self).is_sound() { @is_sound() }

  // The command runs once, on the saved club, and the rows become just the club that it left.
  claim before commands.run(club, _, _, _) { (old self).stores(club) }
  claim commands.run.calls.size == 1
  claim if fails { commands.run failed _ }
  claim if succeeds {
    any commands.run(left, by, asked, owners) returned reply {
      identical(by, user)
        and identical(asked, command)
        and identical(owners, token_owners)
        and @stores(left)
        and identical(reply, result)
    }
  }

  var club = @club()
  spec loaded = club
  reply = commands.run(edit club, user, command, token_owners)
  save_rows(edit @members, club.members)
  save_rows(edit @accounts, club.accounts)
  prove every was: Club {
    every now: Club {
      if (old self).stores(was) and @stores(now) {
        follows_the_rules(was, now, user, command, token_owners)
      }
    }
  } by {
    rules_ignore_order(loaded, club, was, now, user, command, token_owners)
  }

  reply
}

fn save_rows<Row: Copy + Owned + Equal>(edit saved: store.Table<Name, Row>, rows: Map<Name, Row>) {
  claim every name: Name { saved.row(name) == rows.get(name) }

  for name, row in rows {
    if saved.get(name) != some(row) { saved.put(name, row) }
  }

  for name in saved.all().keys() {
    if not rows.has(name) { saved.remove(name) }
  }
}
