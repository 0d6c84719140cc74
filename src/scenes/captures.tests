// Checks how a capture starts, arrives, ends and is forgotten.
import tasks
import server/scenarios { close, wait, write_bytes }
import /src/encoding { encode }
import /src/main { with_server }
import /src/shorthand
import ./helpers {
  ask, bytes_of, expect_in_summary, live_capture, play, send, slow_launch, stuck_launch,
  whole_capture,
}

test "a capture is listed, and is live until its phone disconnects" with scenarios {
  with_server(() => {
    expect send("a", "capture pixel\n") == "capture 1\n"
    expect send("b", "capture pixel\n") == "capture 2\n"
    close("a")
    wait(1s)
    expect ask("captures")[1..] == ["1 pixel disconnected", "2 pixel live"]
  })
}

test "phones that start at once each get their own capture" with scenarios {
  with_server(() => {
    replies = simulate(only: [], () => tasks.map_index(3, i => send("phone-{i}", "capture p{i}\n")))
    expect replies.sorted() == ["capture 1\n", "capture 2\n", "capture 3\n"]
  })
}

test "a stream is summarized once it has ended" with scenarios {
  with_server(() => {
    reply = write_bytes("a", whole_capture(slow_launch), 1s)
    expect reply.bytes() == "capture 1\nok 19 records\n" and reply.is_closed()
    expect ask("summary 1") == [
      "phone pixel",
      "status ended",
      "events 14",
      "observed_ms 1000.000000",
      "requests 4",
      "measured 4",
      "excluded 0",
      "unfinished 0",
      "losses 0",
      "events_lost 0",
      "stray_completions 0",
      "foreground_reads 2",
      "foreground_read_wait_ms 1500.000000",
    ]
    expect ask("summary 2") == ["error: no such capture"]
  })
}

test "a stream may arrive a byte at a time" with scenarios {
  with_server(() => {
    bytes = whole_capture(slow_launch)
    _ = send("a", bytes)
    for byte in bytes { _ = write_bytes("b", [byte], 10ms) }

    expect ask("summary 2") == ask("summary 1")
  })
}

test "a capture can be read while it's live, and after it's cut off inside a record"
    with scenarios {
  with_server(() => {
    bytes = live_capture(slow_launch)
    _ = send("a", bytes[..bytes.size - 3])
    expect_in_summary(["status live", "measured 2", "unfinished 2"])
    close("a")
    wait(1s)
    expect_in_summary(["status disconnected", "measured 2"])
  })
}

test "phones that use the same tags at the same time don't affect each other" with scenarios {
  records = shorthand.declarations + shorthand.records_of(slow_launch)
  with_server(() => {
    _ = play(slow_launch)
    simulate(only: [], () => {
      _ = tasks.map_index(3, i => {
        name = "phone-{i}"
        _ = send(name, "capture pixel\n")
        for few in records.chunks(5) { _ = write_bytes(name, encode(few), 10ms) }

        send(name, encode([:end]))
      })
    })

    for id in 2..=4 { expect ask("summary {id}") == ask("summary 1") }
  })
}

test "a bad record ends its capture, and what came before it is kept" with scenarios {
  with_server(() => {
    (bad, reason) = each(
      (bytes_of(["1999: T"]), "time went back"),
      (bytes_of(["1999: L 1"]), "time went back"),
      (bytes_of(["2000: Q 1 #9 read 8"]), "activity 9 hasn't been declared"),
      (concat([[1], "Z"]), "kind 90 isn't known"),
      (List.filled(1, u8(0)), "the size is wrong"),
      (concat([[9], "T", [0xff; 8]]), "time is out of range"),
      (concat([[5], "A", [1, 0, 1], " "]), "the name isn't valid"),
      (bytes_of(["2000: M 7 7"]), "tag 7 can't merge into itself"),
    )
    stream = concat([live_capture(slow_launch), bad, bytes_of(["3000: T"])])
    reply = write_bytes("a", stream, 1s)
    expect reply.bytes() == "capture 1\nerror: record 19: {reason}\n" and reply.is_closed()
    expect ask("summary 1")[1..3] == ["status refused record 19: {reason}", "events 14"]
  })
}

test "an event that contradicts its tag ends the capture, and leaves the request unfinished"
    with scenarios {
  (events, error) = each(
    ("Q 1 camera read 8", "record 5: tag 1 is in use"),
    ("D 1, D 1", "record 6: tag 1 is already on the device"),
    ("C 1", "record 5: tag 1 hasn't been dispatched"),
    ("X 1 2 8", "record 5: tag 1 is too small to split there"),
  )
  with_server(() => {
    expect play(["0: Q 1 camera read 8, {events}"]) == "capture 1\nerror: {error}\n"
    expect_in_summary(["unfinished 1"])
  })
}

test "a refused record's time doesn't dilute the depths" with scenarios {
  with_server(() => {
    bad = each("Q 3 camera read 8", "Q 9 #9 read 8", "M 3 3", "X 3 9 16", "D 2", "C 3")
    _ = play(stuck_launch + ["1400: D 4"])
    expect play(stuck_launch + ["1400: D 4", "9000000: {bad}"]).contains("error: record 15")
    expect ask("summary 2")[2..] == ask("summary 1")[2..]
    expect ask("depths 2") == ask("depths 1")
  })
}

test "a forgotten capture is gone, its phone is told, and its id isn't reused" with scenarios {
  with_server(() => {
    _ = send("a", "capture pixel\n")
    expect ask("forget 1") == ["ok"]
    expect ask(each("forget 1", "summary 1")) == ["error: no such capture"]
    expect send("b", "capture pixel\n") == "capture 2\n"

    reply = write_bytes("a", bytes_of(slow_launch), 1s)
    expect reply.bytes() == "error: the capture was forgotten\n" and reply.is_closed()
    expect ask("captures")[1..] == ["2 pixel live"]
  })
}

test "of engineers who forget a capture at once, one succeeds" with scenarios {
  with_server(() => {
    _ = play(slow_launch)
    replies = simulate(only: [], () => tasks.map_index(3, i => send("engineer-{i}", "forget 1\n")))
    expect replies.count(reply => reply == "ok\n\n") == 1
  })
}
