// These tests run the real main on a simulated network and clock.
import tasks
import server/scenarios { checkpoint, close, send_sigterm, wait, write_bytes }

fn with_server(scenario: fn()) {
  scenarios.run(main, settings: ["--listen", "127.0.0.1:8090"], scenario)
}

// Sends on the named connection, which stays open, and returns what arrives within a second.
fn send(connection: Str, bytes: [u8]) -> Text {
  write_bytes(connection, bytes, 1s).bytes().utf8_lossy()
}

// Returns the rows of an answer without its heading, and with one space between columns.
fn ask(question: Str) -> List<Text> {
  answer = send("engineer", "{question}\n")
  expect answer.ends_with("\n\n")
  answer.trim().lines()[1..].map(line => line.words().list().join(" "))
}

test "a capture is listed, and is live until its phone disconnects" with scenarios {
  with_server(() => {
    expect send("a", "capture pixel\n") == "capture 1\n"
    expect send("b", "capture pixel\n") == "capture 2\n"
    close("a")
    wait(1s)
    expect ask("captures") == ["1 pixel disconnected", "2 pixel live"]
  })
}

test "a line that isn't a command closes the connection" with scenarios {
  with_server(() => {
    line = each("", "hello", "capture", "capture two words", "x".repeat(300))
    reply = write_bytes("a", "{line}\ncaptures\n", 1s)
    expect reply.bytes() == "error: not a command\n"
    expect reply.is_closed()
  })
}

test "phones that start at once each get their own capture" with scenarios {
  with_server(() => {
    replies = simulate(only: [], () => tasks.map_index(3, i => send("phone-{i}", "capture p{i}\n")))
    expect replies.sorted() == ["capture 1\n", "capture 2\n", "capture 3\n"]
  })
}

test "a shutdown doesn't wait for a quiet phone" with scenarios {
  with_server(() => {
    expect send("a", "capture pixel\n") == "capture 1\n"
    since = checkpoint()
    send_sigterm()
    expect since.exit_codes() == [0]
    expect checkpoint().at - since.at < 1000
  })
}
