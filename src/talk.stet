// Handles one connection. A change gets its reply only once it's on disk.
import error
import net
import server/listener
import server/rules
import ./commands
import ./protocol { Reply, error_line }
import ./queries
import ./refusal { Refusal }
import ./state { database }

const max_line_size = 64 << 10  // A line has room to name every member.

pub const options: listener.Options = listener.Options {
  request_read_timeout: 30s,
  shutdown_timeout: 4s,
  files_per_connection: 0,
  memory_per_connection: 2 * max_line_size,
}

pub fn handle_connection(edit connection: listener.Connection) {
  loop {
    connection.mark_idle()  // A shutdown doesn't wait for a connection that is between requests.
    line = connection.read_line(max_line_size).utf8_lossy()
    reply = respond(line).to_wire() catch e {
      match e {
        // The client may be speaking another protocol, so its later lines mustn't run.
        Refusal(:unknown_command) => return connection.send(error_line("that isn't a command"))
        Refusal(reason) => error_line(reason.explain())
        error.Error(failure) => report_unsaved(failure)
      }
    }

    connection.send(reply)
  }
}

fn respond(line: Str) -> Reply {
  match protocol.parse(line) {
    :query(query) => queries.run(database.state().club(), query)
    :command(command) => database.change(rules.no_caller(), (state, _) => {
      state.edit_club((edit club) => commands.run(edit club, command))
    })
  }
}

fn report_unsaved(failure: error.Error) -> Text {
  Log.line("can't save a change: {failure}")
  if failure.had_no_effect() { return error_line("that wasn't saved, so try again later") }
  error_line("that may or may not have been saved, so check before you go on")
}

pub fn send_goodbye(socket: net.Conn, reason: listener.EndReason) {
  why = match reason {
    :full => "the server is full, so try again later"
    :idle => "you were silent for too long"
    :draining => "the server is shutting down"
    :too_long => "that line is too long"
    :stopped(_) | :closed | :aborted => return
  }

  _ = Net.write(socket, error_line(why))
}
