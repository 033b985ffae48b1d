// These tests run the real main on a simulated network, disk and clock.
import server/scenarios { checkpoint, send_sigterm, wait, write_bytes }
import ./samples { bookings_json }
import ./scenes/kiosks { status }
import ./scenes/sample_day { riveras }

with scenarios

pub fn with_server(scenario: fn()) {
  scenarios.run(
    main,
    settings: ["--listen", "127.0.0.1:8090", "--bookings", "bookings.json"],
    files: [("bookings.json", bookings_json)],
    scenario,
  )
}

// ## Connections

test "a line that isn't a command closes the connection, and the lines after it aren't run" {
  with_server(() => {
    reply = write_bytes("stranger", "HELLO\nPARTY {riveras}\n", 1s)
    expect reply.bytes() == "ERR unknown_command That isn't a command.\n"
    expect reply.is_closed()
  })
}

test "QUIT and an overlong line each close the connection" {
  with_server(() => {
    quit = write_bytes("a", "QUIT\r\n", 1s)
    expect quit.bytes() == "OK goodbye\n" and quit.is_closed()

    long = write_bytes("b", "PARTY {riveras.reference} {"x".repeat(600)}\n", 1s)
    expect long.bytes().starts_with("ERR line_too_long") and long.is_closed()
  })
}

test "a kiosk may be silent for a quarter of an hour" {
  with_server(() => {
    expect status("a", "PARTY {riveras}") == "OK party"
    wait(14m, jumps: 10)
    expect status("a", "PARTY {riveras}") == "OK party"
    wait(16m, jumps: 10)
    expect write_bytes("a", "", 1s).bytes().starts_with("ERR timed_out")
  })
}

test "a shutdown doesn't wait for an idle kiosk" {
  with_server(() => {
    expect status("a", "PARTY {riveras}") == "OK party"
    since = checkpoint()
    send_sigterm()
    expect since.exit_codes() == [0]
    expect checkpoint().at - since.at < 1000
  })
}
