// The saved club. The rules work on a whole Club, and only the rows that changed are written.
import server/saved_state
import server/store
import ./accounts { Account }
import ./club { Club, Standing, max_needs, max_recoveries }
import ./names { Name }

pub type State {
  members: store.Table<Name, Standing> = store.Table(),
  accounts: store.Table<Name, Account> = store.Table(),
}

pub State is store.Tables

pub State is saved_state.Stored {
  // The rules are on Club, whose methods are the only way to change one.
  fn rules(_before: State, _after: State, edit _tx: saved_state.Tx) {}
}

pub const database = saved_state.Database<State>.new()

pub fn State.club(self) -> Club { Club(@members.all().to_map(), @accounts.all().to_map()) }

// How many names the club could hold, given its number of members and accounts.
pub fn State.max_names(self) -> Int {
  @members.size() + @accounts.size() * (1 + @members.size() + max_recoveries * max_needs)
}

// Saves nothing if `change` fails.
pub fn State.edit_club<T: Owned, E>(edit self, change: fn(edit Club) -> T fails E) -> T {
  var club = @club()
  outcome = change(edit club)
  save_rows(edit @members, club.members)
  save_rows(edit @accounts, club.accounts)
  outcome
}

fn save_rows<Row: Copy + Owned + Equal>(edit saved: store.Table<Name, Row>, rows: Map<Name, Row>) {
  for name, row in rows {
    if saved.get(name) != some(row) { saved.put(name, row) }
  }

  for name in saved.all().keys() {
    if not rows.has(name) { saved.remove(name) }
  }
}
