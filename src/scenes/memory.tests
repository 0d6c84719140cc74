// Checks long answers while memory is short. The scripts in test/ use real limits.
import runtime
import server/scenarios { close, wait, write_bytes }
import /src/main { with_server }
import ./helpers { play, send }

// A phone sends 3,000 opens, so that `opens 1` has to be sent in pieces. Then memory runs short.
fn with_short_memory(scenario: fn(Text)) {
  with_server(() => {
    _ = play([List.filled(3000, "0: B 1 camera, S 1").join(". ")])
    whole = send("engineer", "opens 1\n")
    runtime.simulate_memory_shortage(true)
    scenario(whole)
  })
}

// Together, these engineers take all the memory that's kept for answers.
fn stall_readers() {
  for number in 0..12 { _ = write_bytes("stalled-{number}", "opens 1\n", 0s) }

  wait(1s)
}

test "a full server still gives a long answer" with scenarios {
  with_short_memory(whole => {
    expect send("b", "capture pixel\n") == "error: no room for another capture\n"
    expect send("engineer", "opens 1\n") == whole
  })
}

test "a long answer waits for memory until another engineer has gone" with scenarios {
  with_short_memory(whole => {
    stall_readers()
    expect send("engineer", "opens 1\n") == ""
    close("stalled-0")
    expect send("engineer", "") == whole
  })
}

test "a long answer gives up on memory after 30 seconds, and short ones don't wait" with scenarios {
  with_short_memory(whole => {
    stall_readers()
    expect send("engineer", "forget 9\nopens 1\n") == "error: no such capture\n\n"
    wait(28s)
    expect send("engineer", "") == ""
    reply = write_bytes("engineer", "", 2s)
    expect reply.bytes() == "error: the server is full\n" and reply.is_closed()

    expect send("other", "summary 1\n").starts_with("phone ")
    expect send("other", "captures\n").starts_with("capture ")
    expect send("stalled-0", "") == whole
  })
}
