// These tests run the real main on a simulated network, disk and clock.
import server/scenarios { power_loss, set_disk_fault, start, write_bytes }

with scenarios

fn with_server(scenario: fn()) {
  scenarios.run(main, settings: ["--listen", "127.0.0.1:8090"], scenario)
}

// Sends a line on the named connection, which stays open. Returns the reply, which is empty if
// there wasn't one.
fn send(connection: Str, line: Str) -> Text {
  write_bytes(connection, "{line}\n", 10s).bytes().utf8_lossy().trim_end()
}

test "what was noted survives a power failure" {
  with_server(() => {
    expect send("before", "member Ben ana ben") == "ok noted"
    power_loss()
    start([])
    expect send("after", "show") == "  member ana\n  member ben\nok 2 members"
  })
}

test "a change that can't be saved says so, and isn't seen by later reads" {
  with_server(() => {
    set_disk_fault(:full)
    expect send("ana", "member ana") == "error that wasn't saved, so try again later"
    expect send("ana", "show") == "ok 0 members"
  })
}

test "a command that's refused partway changes nothing" {
  with_server(() => {
    crowd = List.filled_by(501, i => "m{i}").join(" ")
    expect send("ana", "member {crowd}") == "error there's room for only 500 members"
    expect send("ana", "show") == "ok 0 members"
  })
}
