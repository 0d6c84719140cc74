// Checks what `opens` and `open` show, and which opens are excluded or refused.
import server/scenarios
import /src/main { with_server }
import ./helpers { ask, bytes_of, latest_ms, live_capture, play, rows, send }

test "an open counts overlapping waits once" with scenarios {
  with_server(() => {
    _ = play([
      "0: Q 1 backup write 8, D 1. 10: B 7 camera. 20: Q 2 camera read 8. 30: Q 3 camera read 8",
      "100: C 1, D 2, D 3. 110: C 2, C 3. 130: S 7",
    ])
    expect ask("opens 1") == [
      "open activity status began_at_ms total_ms waiting_ms service_ms other_ms most_waited_for",
      "1 fg:camera measured 10.000000 120.000000 80.000000 10.000000 30.000000 bg:backup",
    ]
    expect ask("open 1 1") == [
      "state on_device time_ms share",
      "waiting bg:backup 80.000000 66.7%",
      "service fg:camera 10.000000 8.3%",
      "other - 30.000000 25.0%",
    ]
    expect rows("blame 1") == ["bg:backup 150 100.0%"] and ask("summary 1").has("events 11")
    expect ask(each("opens 2", "open 2 1")) == ["error: no such capture"]
  })
}

test "an open's service is shared, and waiting comes before it" with scenarios {
  with_server(() => {
    _ = play([
      "0: B 1 camera, Q 1 backup write 24, D 1, Q 2 camera read 8, D 2. 40: Q 3 camera read 8",
      "60: C 1, C 2. 64: D 3. 70: C 3, S 1",
    ])
    expect rows("opens 1") == ["1 fg:camera measured 0 70 24 46 0 bg:backup"]
    expect rows("open 1 1") == [
      "waiting bg:backup 15 21.4%",
      "waiting fg:camera 5 7.1%",
      "waiting idle 4 5.7%",
      "service bg:backup 30 42.9%",
      "service fg:camera 16 22.9%",
    ]
  })
}

test "an open waits between the pieces of a split read" with scenarios {
  with_server(() => {
    _ = play([
      "0: B 1 camera, Q 1 camera read 16, X 1 2 8, D 1. 10: C 1, Q 1 backup write 8, D 1",
      "40: C 1, D 2. 50: C 2, S 1",
    ])
    expect rows("open 1 1") == ["waiting bg:backup 30 60.0%", "service fg:camera 20 40.0%"]
  })
}

test "opens overlap, marks are reused, and a read outlasts an open at both ends" with scenarios {
  with_server(() => {
    _ = play([
      "0: Q 1 camera write 8, D 1, Q 2 maps read 8. 10: B 1 camera. 20: B 2 maps",
      "30: S 1, B 1 camera, S 1. 50: S 2, B 2 camera",
    ])
    expect rows("opens 1") == [
      "2 fg:maps measured 20 30 30 0 0 fg:camera",
      "1 fg:camera measured 10 20 0 0 20 -",
      "3 fg:camera measured 30 0 0 0 0 -",
      "4 fg:camera unfinished 50 - - - - -",
    ]
    expect ask("open 1 3") == ["state on_device time_ms share"]
    expect ask("open 1 4") == ["error: the open is unfinished"]
    expect ask("open 1 5") == ["error: no such open"]
    expect ask("open 1 0") == ["error: no such open"]
  })
}

test "an open counts the reads of an app that comes to the foreground, but not of one that leaves"
    with scenarios {
  (first, then, row, parts) = each(
    (
      "bg",
      "fg",
      "1 bg:camera measured 0 901 900 1 0 bg:backup",
      "waiting bg:backup 900 99.9%, service fg:camera 1 0.1%",
    ),
    ("fg", "bg", "1 fg:camera measured 0 901 0 0 901 -", "other - 901 100.0%"),
  )
  with_server(() => {
    _ = play([
      "0: A 1 camera {first}, B 1 camera, A 1 camera {then}, Q 1 backup write 8, D 1",
      "0: Q 2 camera read 8. 900: C 1, D 2. 901: C 2, S 1",
    ])
    expect rows("opens 1") == [row]
    expect rows("open 1 1").join(", ") == parts
  })
}

test "an open can be read as soon as it stops, and may last as long as the clock" with scenarios {
  with_server(() => {
    _ = send("a", live_capture(["0: B 4294967295 backup, Q 1 backup read 8"]))
    expect ask("open 1 1") == ["error: the open is unfinished"]

    _ = send("a", bytes_of(["{latest_ms}: S 4294967295"]))
    expect rows("opens 1") == ["1 bg:backup measured 0 {latest_ms} {latest_ms} 0 0 idle"]
    expect rows("open 1 1") == ["waiting idle {latest_ms} 100.0%"]
    expect ask("summary 1").has("status live")
  })
}

test "an open's culprit is whoever has the most of its waiting and its service, bar its own service"
    with scenarios {
  behind_backup = "0: B 1 camera, Q 2 camera read 8. 10: Q 1 backup write 8, D 1. 16: D 2"
  with_server(() => {
    for index, (events, row) in [
      (
        "0: B 1 camera, Q 1 backup write 2040, D 1, Q 2 camera read 8, D 2. 1024: C 1. 1025: C 2",
        "1025 0 1025 0 bg:backup",
      ),
      ("0: B 1 camera, Q 2 camera read 8, D 2. 5: C 2", "5 0 5 0 -"),
      ("{behind_backup}. 28: C 1, C 2", "28 16 12 0 bg:backup"),
      ("{behind_backup}. 24: C 1, C 2", "24 16 8 0 idle"),
    ] {
      _ = play(["{events}, S 1"])
      expect rows("opens {index + 1}") == ["1 fg:camera measured 0 {row}"]
    }

    expect rows("open 1 1") == ["service bg:backup 1020 99.5%", "service fg:camera 5 0.5%"]
  })
}

test "neither of an open's own activities is named for its service" with scenarios {
  with_server(() => {
    _ = play([
      "0: A 1 camera bg, B 1 #1, A 4 camera fg, Q 1 #4 read 8, D 1",
      "5: C 1, Q 1 #1 read 8, D 1. 7: C 1, S 1",
    ])
    expect rows("opens 1") == ["1 bg:camera measured 0 7 0 7 0 -"]
    expect rows("open 1 1") == ["service fg:camera 5 71.4%", "service bg:camera 2 28.6%"]
  })
}

test "unseen work only changes an open that's under way" with scenarios {
  with_server(() => {
    _ = play([
      "0: B 1 camera, Q 1 backup write 8, D 1, Q 2 camera read 8. 10: C 9. 40: C 1, D 2",
      "50: C 2, S 1. 60: C 9",
    ])
    expect rows("open 1 1")
      == ["waiting bg:backup 30 60.0%", "waiting unknown 10 20.0%", "service fg:camera 10 20.0%"]
  })
}

test "opens are excluded by a loss, and by a merge with a stray" with scenarios {
  with_server(() => {
    _ = play([
      "0: B 1 camera. 10: L 5. 20: S 1, B 1 camera, B 2 maps, Q 1 camera read 8. 30: M 1 9",
      "40: S 1, S 2",
    ])
    expect rows("opens 1") == [
      "3 fg:maps measured 20 20 0 0 20 -",
      "1 fg:camera excluded 0 - - - - -",
      "2 fg:camera excluded 20 - - - - -",
    ]
    expect ask("open 1 1") == ["error: the open is excluded"]
  })
}

test "an open is excluded with a read that its app made after coming to the foreground"
    with scenarios {
  with_server(() => {
    _ = play(["0: A 1 camera bg, B 1 camera, A 1 camera fg, Q 2 camera read 8. 1: M 2 9. 2: S 1"])
    expect rows("opens 1") == ["1 bg:camera excluded 0 - - - - -"]
  })
}

test "a mark that's in use is refused, and leaves no trace" with scenarios {
  with_server(() => {
    expect play(["0: B 1 camera. 10: T. 20: B 1 maps"])
      == "capture 1\nerror: record 6: mark 1 is in use\n"
    expect rows("opens 1") == ["1 fg:camera unfinished 0 - - - - -"]
    expect ask("summary 1")[2..4] == ["events 2", "observed_ms 10.000000"]
  })
}

test "a 65th open under way is refused" with scenarios {
  with_server(() => {
    expect play([List.filled_by(65, mark => "0: B {mark} camera").join(". ")])
      == "capture 1\nerror: record 68: more than 64 opens are under way\n"
    expect rows("opens 1").size == 64
  })
}

test "a 10,001st open is refused" with scenarios {
  with_server(() => {
    opens = List.filled_by(10_001, at => "{2 * at}: B 1 camera. {2 * at + 1}: S 1")
    expect play([opens.join(". ")])
      == "capture 1\nerror: record 20004: there are more than 10000 opens\n"
    expect rows("opens 1")
      == List.filled_by(10_000, at => "{at + 1} fg:camera measured {2 * at} 1 0 0 1 -")
  })
}
