// Handles one connection. A change gets its reply only once it's on disk.
import error
import net
import server/auth_throttle
import server/config
import server/listener
import server/rules
import server/saved_state
import ./names { Name, max_name_size }
import ./protocol { Reply, Request, error_line }
import ./queries
import ./refusal { Refusal }
import ./risks { listing_count }
import ./state { State, database }

const max_line_size = 64 << 10  // A line has room to name every member.
const max_login_size = 17 << 10  // TOKENS allows a token of 16 KiB.
const memory_per_name = 10 * max_name_size  // A report repeats names, and is copied to be sent.
const memory_per_vital_holding = 5 * max_name_size  // A deputy's step names each holder again.
const signed_in_idle_timeout = 1h  // People leave the console open while they try an account.

pub const options: listener.Options = listener.Options {
  request_read_timeout: 30s,
  shutdown_timeout: 4s,
  files_per_connection: 0,
  memory_per_connection: 2 * max_line_size,
}

pub fn handle_connection(
  edit connection: listener.Connection,
  tokens: config.Tokens,
  token_owners: Set<Name>,
) {
  // Each request is made in the name of whoever signed in on this connection.
  claim before respond(_, asker, _, _) { last sign_in returned owner and owner == asker }
  claim before respond(_, _, _, owners) { identical(owners, token_owners) }

  connection.send("ok Club Keys Before Graduation. Begin with: login TOKEN\n")
  user = sign_in(edit connection, tokens) catch Refusal(reason) {
    // The client may be speaking another protocol, so its later lines mustn't run.
    return connection.send(error_line(reason.explain()))
  }

  connection.idle_timeout = signed_in_idle_timeout
  connection.send("ok hello {user}. Type help to see the commands\n")
  loop {
    line = next_line(edit connection, max_line_size)
    if line.is_blank() { continue }
    if line.trim().equals_no_case_ascii("quit") { return connection.send("ok goodbye\n") }

    reply = respond(edit connection, user, line, token_owners).to_wire() catch e {
      match e {
        Refusal(reason) => error_line(reason.explain())
        error.Error(failure) => report_unsaved(failure)
        listener.EndReason(reason) => fail reason
      }
    }

    connection.send(reply)
  }
}

fn next_line(edit connection: listener.Connection, max_size: Int) -> Text {
  connection.mark_idle()  // A shutdown doesn't wait for a connection that is between requests.
  connection.read_line(max_size).utf8_lossy()
}

// Returns the name of the token's owner.
fn sign_in(edit connection: listener.Connection, tokens: config.Tokens) -> Name {
  line = next_line(edit connection, max_login_size)
  token = protocol.token_in(line) else fail Refusal.not_signed_in
  user = match auth_throttle.verify_token_text(connection.socket, token, tokens) {
    :valid(owner) => names.parse(owner) else panic("main has checked each token's name")
    :invalid => fail Refusal.wrong_token
    :try_later => fail Refusal.too_many_tries
  }

  database.state().club().check_maintainer(user)
  user
}

fn respond(
  edit connection: listener.Connection,
  user: Name,
  line: Str,
  token_owners: Set<Name>,
) -> Reply {
  // A command is carried out as it was parsed, and has a reply only if the store has saved it.
  claim before State.carry_out(_, by, command, owners) {
    by == user
      and identical(owners, token_owners)
      and any protocol.parse(_) returned parsed { parsed == :command(command) }
  }

  claim if succeeds {
    protocol.parse returned :query(_) or saved_state.Database.change returned _
  }

  // So is a query, on a club that was read from the store.
  claim before queries.run(club, by, query) {
    by == user
      and (any protocol.parse(_) returned parsed { parsed == :query(query) })
      and any State.club(_) returned saved { identical(saved, club) }
  }

  request = protocol.parse(line)

  // A report on the largest club takes tens of megabytes, so only so many are built at once. Other
  // requests don't wait for that, so a club that's too large to report on can still be corrected.
  if request.is_for_a_report() {
    connection.reserve_memory(memory_for(request, database.state()))
  }

  match request {
    :query(query) => queries.run(database.state().club(), user, query)
    :command(command) =>
      database.change(rules.no_caller(), (state, _) => state.carry_out(user, command, token_owners))
  }
}

fn memory_for(report: Request, state: State) -> Int {
  further = match report {
    :query(:risks) => listing_count(state.club()) * memory_per_name
    :command(:checklist) => state.vital_holding_count() * memory_per_vital_holding
    else => 0
  }

  state.name_count() * memory_per_name + further
}

fn report_unsaved(failure: error.Error) -> Text {
  Log.line("can't save a change: {failure}")
  if failure.had_no_effect() { return error_line("that wasn't saved, so try again later") }
  error_line("that may or may not have been saved, so check before you go on")
}

pub fn send_goodbye(socket: net.Conn, reason: listener.EndReason) {
  why = match reason {
    :full => "the server is full, so try again later"
    :idle => "you were silent for too long"
    :draining => "the server is shutting down"
    :too_long => "that line is too long"
    :stopped(_) | :closed | :aborted => return
  }

  _ = Net.write(socket, error_line(why))
}
