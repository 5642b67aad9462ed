// These tests run the real main on a simulated network, disk and clock.
import server/scenarios { checkpoint, send_sigterm, write_bytes }

with scenarios

fn with_server(scenario: fn()) {
  scenarios.run(main, settings: ["--readers", "127.0.0.1:8090"], scenario)
}

// Sends one request on a new connection, and returns the reply.
fn ask(request: Str, reader: Str = "reader") -> Text {
  reply = write_bytes(reader, "{request}\n", 1s)
  scenarios.close(reader)
  reply.bytes().utf8_lossy()
}

test "a new server has published nothing" {
  with_server(() => {
    expect ask("WEEKS\r\nGET 2020-W01") == "OK 0\nERR unpublished\n"
  })
}

test "a bad request closes the connection" {
  with_server(() => {
    request = each("", "GET", "GET 2027-W54", "GET 2027-W01 app=7.3", "WEEKS".repeat(100))
    reply = write_bytes("reader", "{request}\nWEEKS\n", 1s)
    expect reply.bytes() == "ERR bad-request\n" and reply.is_closed()
  })
}

test "a shutdown doesn't wait for an idle reader" {
  with_server(() => {
    expect write_bytes("reader", "WEEKS\n", 1s).bytes() == "OK 0\n"
    since = checkpoint()
    send_sigterm()
    expect since.exit_codes() == [0] and checkpoint().at - since.at < 1000
  })
}
