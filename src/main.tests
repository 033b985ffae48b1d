// A scene runs the real main on a simulated network, disk and clock. These are about starting and
// connections, and the rest are in scenes/, by subject.
import server/scenarios { checkpoint, run_command, send_sigterm, wait, write_bytes, write_file }
import ./samples { bookings_json }
import ./scenes/kiosks { begin_and_quote, status }
import ./scenes/sample_day { riveras, tom }

with scenarios

pub fn with_server(scenario: fn()) {
  scenarios.run(
    main,
    settings: ["--listen", "127.0.0.1:8090", "--bookings", "bookings.json"],
    files: [("bookings.json", bookings_json)],
    scenario,
  )
}

// ## Starting

test "a bad bookings file stops the server with code 2, and it says why" {
  with_server(() => {
    send_sigterm()
    write_file("twice.json", bookings_json.replace(riveras.reference, tom.reference))
    refused = run_command("--listen 127.0.0.1:8090 --bookings twice.json")
    expect refused.exit_code == 2
    expect refused.stderr.contains("booking {tom.reference} is listed twice")
  })
}

test "a second server on the same data stops with code 3, and the first still answers" {
  with_server(() => {
    expect run_command("--listen 127.0.0.1:8091 --bookings bookings.json").exit_code == 3
    expect status("a", "PARTY {tom}") == "OK party"
  })
}

// ## Connections

test "a line that isn't a command closes the connection, and the lines after it aren't run" {
  with_server(() => {
    reply = write_bytes("stranger", "HELLO\nPARTY {riveras}\n", 1s)
    expect reply.bytes() == "ERR unknown_command That isn't a command.\n"
    expect reply.is_closed()
  })
}

test "an empty line isn't a command, and nor is one in small letters" {
  with_server(() => {
    for i, line in ["", "accept 1"] {
      begin_and_quote("kiosk-{i}", tom, "a 25")
      reply = write_bytes("kiosk-{i}", "{line}\n", 1s)
      expect reply.bytes().starts_with("ERR unknown_command ") and reply.is_closed()
    }

    expect status("a", "PARTY {tom}") == "OK party"
  })
}

test "QUIT and an overlong line each close the connection" {
  with_server(() => {
    quit = write_bytes("a", "QUIT\r\n", 1s)
    expect quit.bytes() == "OK goodbye\n" and quit.is_closed()

    long = write_bytes("b", "PARTY {riveras.reference} {"x".repeat(600)}\n", 1s)
    expect long.bytes().starts_with("ERR line_too_long") and long.is_closed()
  })
}

test "a kiosk may be silent for a quarter of an hour" {
  with_server(() => {
    expect status("a", "PARTY {riveras}") == "OK party"
    wait(14m, jumps: 10)
    expect status("a", "PARTY {riveras}") == "OK party"
    wait(16m, jumps: 10)
    expect write_bytes("a", "", 1s).bytes().starts_with("ERR timed_out")
  })
}

test "a shutdown doesn't wait for an idle kiosk" {
  with_server(() => {
    expect status("a", "PARTY {riveras}") == "OK party"
    since = checkpoint()
    send_sigterm()
    expect since.exit_codes() == [0]
    expect checkpoint().at - since.at < 1000
  })
}
