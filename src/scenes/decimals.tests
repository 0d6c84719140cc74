// Checks requests that end with `decimals D`.
import server/scenarios { write_bytes }
import /src/main { with_server }
import ./helpers { ask, latest_ms, play, rows, send }

const one_slow_read = [
  "0: Q 1 backup write 8, D 1. 10.26: B 7 camera, Q 2 camera read 8. 100.28: C 1, D 2",
  "110.49: C 2. 130.57: S 7",
]

const three_unfinished_opens = "0.25: B 1 camera. 0.35: B 2 maps. 999.96: B 3 camera"

test "times can be printed with one decimal" with scenarios {
  with_server(() => {
    _ = play(one_slow_read)
    expect rows("blame 1 decimals 1") == ["bg:backup 90.0 100.0%"]
    expect rows("delays 1 decimals 1") == ["fg:camera read bg:backup 90.0 100.0%"]
    expect rows("totals 1 decimals 1")
      == ["fg:camera read 1 90.0 10.2 100.2 90.0", "bg:backup write 1 0.0 100.3 100.3 0.0"]
    expect rows("worst 1 decimals 1") == ["fg:camera read 10.3 90.0 10.2 100.2 bg:backup=90.0"]
    expect rows("opens 1 decimals 1")
      == ["1 fg:camera measured 10.3 120.3 90.0 10.2 20.1 bg:backup"]
    expect Set.of(ask("summary 1 decimals 1"))
      .has_all(Set.of(["observed_ms 130.6", "foreground_read_wait_ms 90.0", "events 8"]))
  })
}

test "the choice of decimals lasts for one request" with scenarios {
  with_server(() => {
    _ = play(one_slow_read)
    expect rows("worst 1 all decimals 0") == ["fg:camera read 10 90 10 100 bg:backup=90"]
    expect rows("open 1 1 decimals 3")
      == ["waiting bg:backup 90.020 74.8%", "service fg:camera 10.210 8.5%", "other - 20.080 16.7%"]
    expect ask("blame 1")[1..] == ["bg:backup 90.020000 100.0%"]
    expect ask("blame 1 decimals 6")[1..] == ["bg:backup 90.020000 100.0%"]
  })
}

test "rows of very little time stay, and are padded to fit what's printed" with scenarios {
  with_server(() => {
    _ = play(["0: Q 1 backup write 8, D 1, Q 2 camera read 8. 0.1: C 1. 0.4: D 2. 5.4: C 2"])
    expect rows("worst 1 decimals 0") == ["fg:camera read 0 0 5 5 idle=0 bg:backup=0"]
    expect send("engineer", "blame 1 decimals 0\n").lines() == [
      "waited_for  wait_ms  share",
      "idle              0  75.0%",
      "bg:backup         0  25.0%",
      "",
    ]
  })
}

test "a half goes to the even digit, and rounding may carry" with scenarios {
  with_server(() => {
    _ = play([three_unfinished_opens])
    expect rows("opens 1 decimals 1") == [
      "1 fg:camera unfinished 0.2 - - - - -",
      "2 fg:maps unfinished 0.4 - - - - -",
      "3 fg:camera unfinished 1000.0 - - - - -",
    ]
  })
}

test "the latest time can be rounded up" with scenarios {
  with_server(() => {
    _ = play(["{latest_ms}: B 1 camera"])
    expect rows("opens 1 decimals 0") == ["1 fg:camera unfinished 9223372036855 - - - - -"]
    expect rows("opens 1 decimals 5") == ["1 fg:camera unfinished 9223372036854.77581 - - - - -"]
  })
}

test "times still add up where the nearest wouldn't" with scenarios {
  with_server(() => {
    // The read waits 0.4 ms for the backup and 0.3 for an idle device, and is served in 0.6.
    _ = play([
      "0: B 1 camera, Q 1 backup write 8, D 1, Q 2 camera read 8. 0.4: C 1. 0.7: D 2",
      "1.3: C 2. 2.1: S 1",
    ])
    expect rows("worst 1 decimals 0") == ["fg:camera read 0 1 0 1 bg:backup=1 idle=0"]
    expect rows("totals 1 decimals 0")[0] == "fg:camera read 1 1 0 1 1"
    expect rows("blame 1 decimals 0") == ["bg:backup 1 57.1%", "idle 0 42.9%"]
    expect rows("opens 1 decimals 0") == ["1 fg:camera measured 0 2 1 0 1 bg:backup"]
    expect rows("open 1 1 decimals 0") == [
      "waiting bg:backup 1 19.0%",
      "waiting idle 0 14.3%",
      "service fg:camera 0 28.6%",
      "other - 1 38.1%",
    ]
  })
}

test "the true times name an open's culprit where the printed ones tie" with scenarios {
  with_server(() => {
    _ = play([
      "0: B 1 camera, Q 2 camera read 8. 10.1: Q 1 backup write 8, D 1. 20.4: C 1, D 2, C 2, S 1",
    ])
    expect rows("opens 1 decimals 0") == ["1 fg:camera measured 0 20 20 0 0 bg:backup"]
    expect rows("open 1 1 decimals 0") == ["waiting bg:backup 10 50.5%", "waiting idle 10 49.5%"]
  })
}

test "errors are the same with decimals" with scenarios {
  with_server(() => {
    _ = play([three_unfinished_opens])
    expect ask("blame 0 decimals 1") == ["error: no such capture"]
    expect ask("open 1 1 decimals 1") == ["error: the open is unfinished"]
    expect ask("open 1 4 decimals 1") == ["error: no such open"]
  })
}

test "any other use of decimals isn't a command" with scenarios {
  with_server(() => {
    _ = play([three_unfinished_opens])
    line = each(
      "blame 1 decimals 7",
      "blame 1 decimals 01",
      "blame 1 decimals",
      "worst 1 decimals 1 all",
      "depths 1 decimals 1",
      "forget 1 decimals 1",
      "depths 1 decimals 6",
      "captures decimals 1",
      "capture pixel decimals 1",
      "capture decimals 1",
      "blame 1 decimals 1 decimals 1",
      "blame 1 decimals +",
      "blame 1 decimals -0",
      "open 1 decimals 1",
      "decimals 1",
    )
    reply = write_bytes("b", "{line}\ncaptures\n", 1s)
    expect reply.bytes() == "error: not a command\n" and reply.is_closed()
    expect rows("captures") == ["1 pixel ended"]
  })
}

test "a phone may still be named decimals" with scenarios {
  with_server(() => { expect send("a", "capture decimals\n") == "capture 1\n" })
}
