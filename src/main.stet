// TOKENS=NAME:TOKEN,… club-keys --listen HOST:PORT [--data DIR]
//
// A console that finds which of a club's accounts would be lost at graduation, and guides their
// handover. README.md lists the commands.
import cli
import net
import system
import tasks
import server/config
import server/listener
import server/rate
import server/saved_state
import ./names { Name, max_name_size }
import ./state { database }
import ./talk

// The claims on `respond` cover all that the server saves.
claim never uses saved_state.Database.change except [talk.respond]

data Options is cli.Cli {
  listen: net.Address,  // where maintainers connect
  data: cli.File?,      // the folder that holds the club (data by default)
}

fn serve(address: net.Address, tokens: config.Tokens, token_owners: Set<Name>) {
  has_listened = listener.serve(
    address.host,
    address.port,
    talk.options,
    port => Console.line("listening on {address.line_with_port(port)}"),
    connection => talk.handle_connection(edit connection, tokens, token_owners),
    talk.send_goodbye,
  )
  if not has_listened { tasks.quit(1) }
}

// Reads each token's name as `login` does. The message leaves out the name that's at fault, since
// it's a token if the pair was written backward.
fn owners_of(tokens: config.Tokens) -> Set<Name> {
  var owners = Set<Name>()
  for name in tokens.names() {
    owner = names.parse(name) else fail config.invalid(
      "TOKENS",
      "a token's name can have at most {max_name_size} bytes of UTF-8, and no space, +, comma or control character",
    )
    owners.add(owner)
  }

  owners
}

fn main() {
  system.private_file_modes()  // The data shows where the club is weakest.
  options = cli.read<Options>("club-keys")
  tokens = config.tokens_from_env("TOKENS")
  token_owners = owners_of(tokens)
  folder: Path = options.data?.path() else "data"
  with saved_state.Store = database.open_in(folder), rate.Rates = rate.Meter.new() {
    database.upkeep().run(() => serve(options.listen, tokens, token_owners))
  }
}
