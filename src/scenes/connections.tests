// Checks how the server reads lines, and when it closes a connection.
import server/scenarios { checkpoint, send_sigterm, wait, write_bytes }
import /src/main { with_server }
import ./helpers { ask, bytes_of, send }

test "a line that isn't a command closes the connection" with scenarios {
  with_server(() => {
    line = each("", "hello", "capture", "capture two words", "x".repeat(300))
    reply = write_bytes("a", "{line}\ncaptures\n", 1s)
    expect reply.bytes() == "error: not a command\n"
    expect reply.is_closed()
  })
}

test "ticks keep a quiet phone connected" with scenarios {
  with_server(() => {
    _ = send("a", "capture pixel\n")
    for minute in 0..4 {
      wait(45s)
      _ = send("a", bytes_of(["{minute}: T"]))
    }

    expect ask("summary 1").has("status live")
    wait(70s)
    expect send("other", "captures\n").contains("disconnected")
  })
}

test "a shutdown doesn't wait for a quiet phone" with scenarios {
  with_server(() => {
    expect send("a", "capture pixel\n") == "capture 1\n"
    since = checkpoint()
    send_sigterm()
    expect since.exit_codes() == [0]
    expect checkpoint().at - since.at < 1000
  })
}
