// These tests run the real main on a simulated network and clock.
import runtime
import sim
import tasks
import server/scenarios { checkpoint, close, send_sigterm, wait, write_bytes }
import ./drawn { accepted_stream }
import ./encoding { encode }
import ./model { Model }
import ./model_reports as expected
import ./shorthand

fn with_server(scenario: fn()) {
  scenarios.run(main, settings: ["--listen", "127.0.0.1:8090"], scenario)
}

// Sends on the named connection, which stays open, and returns what arrives within a second.
fn send(connection: Str, bytes: [u8]) -> Text {
  write_bytes(connection, bytes, 1s).bytes().utf8_lossy()
}

// Returns the lines of an answer, with one space between columns.
fn ask(question: Str) -> List<Text> {
  answer = send("engineer", "{question}\n")
  expect answer.ends_with("\n\n")
  expected.lines_of(answer)
}

// The camera's reads are stuck behind a backup's split write, and an update's write is waiting too.
const stuck_launch: List<Str> = [
  "1000: A 4 update bg, Q 1 backup write 512, X 1 2 256, D 1",
  "1100: Q 3 camera read 8 on 1, Q 4 camera read 8 on 1, M 4 3. 1200: Q 4 update write 768",
  "1400: C 1, D 2",
]

// The update then gets the device before the camera does.
const slow_launch: List<Str> = stuck_launch + ["1400: D 4. 1800: C 2, C 4. 1850: D 3. 2000: C 3"]

// The latest time that a phone can send.
const latest_ms = "9223372036854.775807"

fn bytes_of(moments: [Str]) -> List<u8> { encode(shorthand.records_of(moments)) }

// What a phone sends to start a capture, declare the shorthand's activities and report the events.
fn live_capture(moments: [Str]) -> List<u8> {
  concat(["capture pixel\n", encode(shorthand.declarations), bytes_of(moments)])
}

fn whole_capture(moments: [Str]) -> List<u8> { live_capture(moments) + encode([:end]) }

test "a capture is listed, and is live until its phone disconnects" with scenarios {
  with_server(() => {
    expect send("a", "capture pixel\n") == "capture 1\n"
    expect send("b", "capture pixel\n") == "capture 2\n"
    close("a")
    wait(1s)
    expect ask("captures")[1..] == ["1 pixel disconnected", "2 pixel live"]
  })
}

test "a line that isn't a command closes the connection" with scenarios {
  with_server(() => {
    line = each("", "hello", "capture", "capture two words", "x".repeat(300))
    reply = write_bytes("a", "{line}\ncaptures\n", 1s)
    expect reply.bytes() == "error: not a command\n"
    expect reply.is_closed()
  })
}

test "phones that start at once each get their own capture" with scenarios {
  with_server(() => {
    replies = simulate(only: [], () => tasks.map_index(3, i => send("phone-{i}", "capture p{i}\n")))
    expect replies.sorted() == ["capture 1\n", "capture 2\n", "capture 3\n"]
  })
}

test "a shutdown doesn't wait for a quiet phone" with scenarios {
  with_server(() => {
    expect send("a", "capture pixel\n") == "capture 1\n"
    since = checkpoint()
    send_sigterm()
    expect since.exit_codes() == [0]
    expect checkpoint().at - since.at < 1000
  })
}

test "a stream is summarized once it has ended" with scenarios {
  with_server(() => {
    reply = write_bytes("a", whole_capture(slow_launch), 1s)
    expect reply.bytes() == "capture 1\nok 19 records\n" and reply.is_closed()
    expect ask("summary 1") == [
      "phone pixel",
      "status ended",
      "events 14",
      "observed_ms 1000.000000",
      "requests 4",
      "measured 4",
      "excluded 0",
      "unfinished 0",
      "losses 0",
      "events_lost 0",
      "stray_completions 0",
      "foreground_reads 2",
      "foreground_read_wait_ms 1500.000000",
    ]
    expect ask("summary 2") == ["error: no such capture"]
  })
}

test "a stream may arrive a byte at a time" with scenarios {
  with_server(() => {
    bytes = whole_capture(slow_launch)
    _ = send("a", bytes)
    for byte in bytes { _ = write_bytes("b", [byte], 10ms) }

    expect ask("summary 2") == ask("summary 1")
  })
}

test "a capture can be read while it's live, and after it's cut off inside a record"
    with scenarios {
  with_server(() => {
    bytes = live_capture(slow_launch)
    _ = send("a", bytes[..bytes.size - 3])
    expect Set.of(ask("summary 1")).has_all(Set.of(["status live", "measured 2", "unfinished 2"]))
    close("a")
    wait(1s)
    expect Set.of(ask("summary 1")).has_all(Set.of(["status disconnected", "measured 2"]))
  })
}

test "a bad record ends its capture, and what came before it is kept" with scenarios {
  with_server(() => {
    (bad, reason) = each(
      (bytes_of(["1999: T"]), "time went back"),
      (bytes_of(["1999: L 1"]), "time went back"),
      (bytes_of(["2000: Q 1 #9 read 8"]), "activity 9 hasn't been declared"),
      (concat([[1], "Z"]), "kind 90 isn't known"),
      (List.filled(1, u8(0)), "the size is wrong"),
      (concat([[9], "T", [0xff; 8]]), "time is out of range"),
      (concat([[5], "A", [1, 0, 1], " "]), "the name isn't valid"),
      (bytes_of(["2000: M 7 7"]), "tag 7 can't merge into itself"),
    )
    stream = concat([live_capture(slow_launch), bad, bytes_of(["3000: T"])])
    reply = write_bytes("a", stream, 1s)
    expect reply.bytes() == "capture 1\nerror: record 19: {reason}\n" and reply.is_closed()
    expect ask("summary 1")[1..3] == ["status refused record 19: {reason}", "events 14"]
  })
}

test "a refused record's time doesn't dilute the depths" with scenarios {
  with_server(() => {
    bad = each("Q 3 camera read 8", "Q 9 #9 read 8", "M 3 3", "X 3 9 16", "D 2", "C 3")
    _ = play(stuck_launch + ["1400: D 4"])
    expect play(stuck_launch + ["1400: D 4", "9000000: {bad}"]).contains("error: record 15")
    expect ask("summary 2")[2..] == ask("summary 1")[2..]
    expect ask("depths 2") == ask("depths 1")
  })
}

test "phones that use the same tags at the same time don't affect each other" with scenarios {
  records = shorthand.declarations + shorthand.records_of(slow_launch)
  with_server(() => {
    _ = play(slow_launch)
    simulate(only: [], () => {
      _ = tasks.map_index(3, i => {
        name = "phone-{i}"
        _ = send(name, "capture pixel\n")
        for few in records.chunks(5) { _ = write_bytes(name, encode(few), 10ms) }

        send(name, encode([:end]))
      })
    })

    for id in 2..=4 { expect ask("summary {id}") == ask("summary 1") }
  })
}

fn expect_reports(id: Int, model: Model, phone: Str, status: Str, decimals: Int? = none) {
  ending = if decimals is some(digit) { " decimals {digit}" } else { "" }
  places = decimals else 6
  expect ask("summary {id}{ending}") == expected.summary(model, phone, status, places)
  expect ask("blame {id}{ending}") == expected.blame(model, places)
  expect ask("delays {id}{ending}") == expected.delays(model, places)
  expect ask("totals {id}{ending}") == expected.totals(model, places)
  expect ask("worst {id}{ending}")
    == expected.worst(model, expected.foreground_reads(model), places)
  expect ask("worst {id} all{ending}") == expected.worst(model, model.finished, places)
  expect ask("depths {id}") == expected.depths(model)
  expect ask("opens {id}{ending}") == expected.opens(model, places)
  for number in 0..=model.opens.size + 1 {
    expect ask("open {id} {number}{ending}") == expected.open(model, number, places)
  }
}

test "every request takes any decimals, which leave no trace in later answers" with scenarios {
  (records, model) = accepted_stream(seed: each(1..=3), steps: 600)
  with_server(() => {
    _ = send("a", concat(["capture pixel\n", encode(records), encode([:end])]))
    for decimals in 0..=6 { expect_reports(1, model, "pixel", "ended", decimals) }

    expect_reports(1, model, "pixel", "ended")
  })
}

test "phones that stream different records at once each get the model's reports" with scenarios {
  captures = [1, 2, 3].map(seed => accepted_stream(seed, steps: 600))

  // They have the same name. One ends, one is refused and one stays live.
  endings: List<List<u8>> = [encode([:end]), bytes_of(["0: T"]), []]
  statuses = ["ended", "refused record {captures[1].0.size + 1}: time went back", "live"]
  with_server(() => {
    for i in 0..3 {
      expect send("phone-{i}", "capture pixel\n") == "capture {i + 1}\n"
    }

    // The server yields every few records, and the simulation may resume it this late each time.
    sim.set_max_delay(1ms)
    simulate(only: [], () => {
      _ = tasks.map_index(3, i => {
        stream = encode(captures[i].0) + endings[i]
        for bytes in stream.chunks(1000) { _ = write_bytes("phone-{i}", bytes, 10ms) }
      })
    })

    wait(2s)
    for i, (_, model) in captures { expect_reports(i + 1, model, "pixel", statuses[i]) }
  })
}

test "ticks keep a quiet phone connected" with scenarios {
  with_server(() => {
    _ = send("a", "capture pixel\n")
    for minute in 0..4 {
      wait(45s)
      _ = send("a", bytes_of(["{minute}: T"]))
    }

    expect ask("summary 1").has("status live")
    wait(70s)
    expect send("other", "captures\n").contains("disconnected")
  })
}

test "the reports show who kept the foreground reads waiting" with scenarios {
  with_server(() => {
    _ = play(slow_launch)
    expect ask("blame 1") == [
      "waited_for wait_ms share",
      "bg:backup 800.000000 53.3%",
      "bg:update 600.000000 40.0%",
      "idle 100.000000 6.7%",
    ]
    expect ask("delays 1")[1..] == [
      "fg:camera read bg:backup 800.000000 53.3%",
      "fg:camera read bg:update 600.000000 40.0%",
      "fg:camera read idle 100.000000 6.7%",
      "bg:update write bg:backup 200.000000 100.0%",
    ]
    expect ask("totals 1")[1..] == [
      "fg:camera read 2 1500.000000 300.000000 1800.000000 750.000000",
      "bg:update write 1 200.000000 400.000000 600.000000 200.000000",
      "bg:backup write 1 0.000000 800.000000 800.000000 0.000000",
    ]

    times = "1100.000000 750.000000 150.000000 900.000000"
    photo = "fg:camera read {times} bg:backup=400.000000 bg:update=300.000000 idle=50.000000"
    update = "bg:update write 1200.000000 200.000000 400.000000 600.000000 bg:backup=200.000000"
    expect ask("worst 1")[1..] == [photo, photo]
    expect ask("worst 1 all")[1..] == [photo, photo, update]
    expect ask("depths 1")[1..] == ["0 0 2 0.60 0 2 1.20", "1 0 2 0.75 0 1 0.15"]
  })
}

test "a request that spans a loss is in no table, and its successor blames the unknown"
    with scenarios {
  with_server(() => {
    _ = play(stuck_launch + ["5000: L 40, D 3, Q 1 camera read 8. 5010: C 3, D 1. 5011: C 1"])
    expect ask("summary 1")[4..8] == ["requests 5", "measured 1", "excluded 4", "unfinished 0"]
    expect ask("delays 1")[1..] == ["fg:camera read unknown 10.000000 100.0%"]
    expect ask("totals 1").size == 2 and ask("worst 1 all").size == 2
  })
}

test "a wait that goes on after unseen work has completed is blamed on who was there"
    with scenarios {
  with_server(() => {
    // Tag 9 was dispatched before the capture began.
    _ = play(["0: Q 1 camera read 8. 1: C 9, Q 2 backup write 512, D 2. 1000: C 2, D 1. 1001: C 1"])
    expect ask("blame 1")[1..] == ["bg:backup 999.000000 99.9%", "unknown 1.000000 0.1%"]
  })
}

test "the latest time and the largest sizes and losses are reported exactly" with scenarios {
  with_server(() => {
    most = u32.max_value()
    _ = play([
      "0: L {most}, L {most}, Q {most} backup write {most} on 255, D {most}",
      "0: Q 1 camera read {most} on 255, Q 2 camera read {most} on 255, F 2 1",
      "{latest_ms}: D 1, C 1",
    ])
    twice = "18446744073709.551614"
    expect ask("summary 1").has("events_lost 8589934590")
    expect ask("blame 1")[1..] == ["bg:backup {twice} 100.0%"]
    expect ask("totals 1")[1..] == ["fg:camera read 2 {twice} 0.000000 {twice} {latest_ms}"]
    expect ask("depths 1")[1..] == ["255 0 2 1.00 1 2 1.00"]
  })
}

test "a capture in which no time has passed has empty tables" with scenarios {
  with_server(() => {
    _ = play(["1000: Q 1 backup write 512"])
    for report in ["blame", "delays", "totals", "worst"] { expect ask("{report} 1").size == 1 }

    expect ask("depths 1")[1..] == ["0 1 1 - 0 0 -"]
  })
}

test "a forgotten capture is gone, its phone is told, and its id isn't reused" with scenarios {
  with_server(() => {
    _ = send("a", "capture pixel\n")
    expect ask("forget 1") == ["ok"]
    expect ask(each("forget 1", "summary 1")) == ["error: no such capture"]
    expect send("b", "capture pixel\n") == "capture 2\n"

    reply = write_bytes("a", bytes_of(slow_launch), 1s)
    expect reply.bytes() == "error: the capture was forgotten\n" and reply.is_closed()
    expect ask("captures")[1..] == ["2 pixel live"]
  })
}

test "of engineers who forget a capture at once, one succeeds" with scenarios {
  with_server(() => {
    _ = play(slow_launch)
    replies = simulate(only: [], () => tasks.map_index(3, i => send("engineer-{i}", "forget 1\n")))
    expect replies.count(reply => reply == "ok\n\n") == 1
  })
}

// Sends a whole capture on a new connection, and returns what the phone is told.
fn play(moments: [Str]) -> Text {
  reply = send("player", whole_capture(moments))
  close("player")
  reply
}

// Returns an answer's rows without the headings, and with whole milliseconds written as `80`.
fn rows(question: Str) -> List<Text> { ask(question)[1..].map(row => row.replace(".000000", "")) }

test "an open counts overlapping waits once" with scenarios {
  with_server(() => {
    _ = play([
      "0: Q 1 backup write 8, D 1. 10: B 7 camera. 20: Q 2 camera read 8. 30: Q 3 camera read 8",
      "100: C 1, D 2, D 3. 110: C 2, C 3. 130: S 7",
    ])
    expect ask("opens 1") == [
      "open activity status began_at_ms total_ms waiting_ms service_ms other_ms most_waited_for",
      "1 fg:camera measured 10.000000 120.000000 80.000000 10.000000 30.000000 bg:backup",
    ]
    expect ask("open 1 1") == [
      "state on_device time_ms share",
      "waiting bg:backup 80.000000 66.7%",
      "service fg:camera 10.000000 8.3%",
      "other - 30.000000 25.0%",
    ]
    expect rows("blame 1") == ["bg:backup 150 100.0%"] and ask("summary 1").has("events 11")
    expect ask(each("opens 2", "open 2 1")) == ["error: no such capture"]
  })
}

test "an open's service is shared, and waiting comes before it" with scenarios {
  with_server(() => {
    _ = play([
      "0: B 1 camera, Q 1 backup write 24, D 1, Q 2 camera read 8, D 2. 40: Q 3 camera read 8",
      "60: C 1, C 2. 64: D 3. 70: C 3, S 1",
    ])
    expect rows("opens 1") == ["1 fg:camera measured 0 70 24 46 0 bg:backup"]
    expect rows("open 1 1") == [
      "waiting bg:backup 15 21.4%",
      "waiting fg:camera 5 7.1%",
      "waiting idle 4 5.7%",
      "service bg:backup 30 42.9%",
      "service fg:camera 16 22.9%",
    ]
  })
}

test "an open's culprit is whoever has the most of its waiting and its service, bar its own service"
    with scenarios {
  behind_backup = "0: B 1 camera, Q 2 camera read 8. 10: Q 1 backup write 8, D 1. 16: D 2"
  with_server(() => {
    for index, (events, row) in [
      (
        "0: B 1 camera, Q 1 backup write 2040, D 1, Q 2 camera read 8, D 2. 1024: C 1. 1025: C 2",
        "1025 0 1025 0 bg:backup",
      ),
      ("0: B 1 camera, Q 2 camera read 8, D 2. 5: C 2", "5 0 5 0 -"),
      ("{behind_backup}. 28: C 1, C 2", "28 16 12 0 bg:backup"),
      ("{behind_backup}. 24: C 1, C 2", "24 16 8 0 idle"),
    ] {
      _ = play(["{events}, S 1"])
      expect rows("opens {index + 1}") == ["1 fg:camera measured 0 {row}"]
    }

    expect rows("open 1 1") == ["service bg:backup 1020 99.5%", "service fg:camera 5 0.5%"]
  })
}

test "opens overlap, marks are reused, and a read outlasts an open at both ends" with scenarios {
  with_server(() => {
    _ = play([
      "0: Q 1 camera write 8, D 1, Q 2 maps read 8. 10: B 1 camera. 20: B 2 maps",
      "30: S 1, B 1 camera, S 1. 50: S 2, B 2 camera",
    ])
    expect rows("opens 1") == [
      "2 fg:maps measured 20 30 30 0 0 fg:camera",
      "1 fg:camera measured 10 20 0 0 20 -",
      "3 fg:camera measured 30 0 0 0 0 -",
      "4 fg:camera unfinished 50 - - - - -",
    ]
    expect ask("open 1 3") == ["state on_device time_ms share"]
    expect ask("open 1 4") == ["error: the open is unfinished"]
    expect ask("open 1 5") == ["error: no such open"]
    expect ask("open 1 0") == ["error: no such open"]
  })
}

test "an open waits between the pieces of a split read" with scenarios {
  with_server(() => {
    _ = play([
      "0: B 1 camera, Q 1 camera read 16, X 1 2 8, D 1. 10: C 1, Q 1 backup write 8, D 1",
      "40: C 1, D 2. 50: C 2, S 1",
    ])
    expect rows("open 1 1") == ["waiting bg:backup 30 60.0%", "service fg:camera 20 40.0%"]
  })
}

test "opens are excluded by a loss, and by a merge with a stray" with scenarios {
  with_server(() => {
    _ = play([
      "0: B 1 camera. 10: L 5. 20: S 1, B 1 camera, B 2 maps, Q 1 camera read 8. 30: M 1 9",
      "40: S 1, S 2",
    ])
    expect rows("opens 1") == [
      "3 fg:maps measured 20 20 0 0 20 -",
      "1 fg:camera excluded 0 - - - - -",
      "2 fg:camera excluded 20 - - - - -",
    ]
    expect ask("open 1 1") == ["error: the open is excluded"]
  })
}

test "an open counts the reads of an app that comes to the foreground, but not of one that leaves"
    with scenarios {
  (first, then, row, parts) = each(
    (
      "bg",
      "fg",
      "1 bg:camera measured 0 901 900 1 0 bg:backup",
      "waiting bg:backup 900 99.9%, service fg:camera 1 0.1%",
    ),
    ("fg", "bg", "1 fg:camera measured 0 901 0 0 901 -", "other - 901 100.0%"),
  )
  with_server(() => {
    _ = play([
      "0: A 1 camera {first}, B 1 camera, A 1 camera {then}, Q 1 backup write 8, D 1",
      "0: Q 2 camera read 8. 900: C 1, D 2. 901: C 2, S 1",
    ])
    expect rows("opens 1") == [row]
    expect rows("open 1 1").join(", ") == parts
  })
}

test "an open is excluded with a read that its app made after coming to the foreground"
    with scenarios {
  with_server(() => {
    _ = play(["0: A 1 camera bg, B 1 camera, A 1 camera fg, Q 2 camera read 8. 1: M 2 9. 2: S 1"])
    expect rows("opens 1") == ["1 bg:camera excluded 0 - - - - -"]
  })
}

test "unseen work only changes an open that's under way" with scenarios {
  with_server(() => {
    _ = play([
      "0: B 1 camera, Q 1 backup write 8, D 1, Q 2 camera read 8. 10: C 9. 40: C 1, D 2",
      "50: C 2, S 1. 60: C 9",
    ])
    expect rows("open 1 1")
      == ["waiting bg:backup 30 60.0%", "waiting unknown 10 20.0%", "service fg:camera 10 20.0%"]
  })
}

test "a mark that's in use is refused, and leaves no trace" with scenarios {
  with_server(() => {
    expect play(["0: B 1 camera. 10: T. 20: B 1 maps"])
      == "capture 1\nerror: record 6: mark 1 is in use\n"
    expect rows("opens 1") == ["1 fg:camera unfinished 0 - - - - -"]
    expect ask("summary 1")[2..4] == ["events 2", "observed_ms 10.000000"]
  })
}

test "a 65th open under way is refused" with scenarios {
  with_server(() => {
    expect play([List.filled_by(65, mark => "0: B {mark} camera").join(". ")])
      == "capture 1\nerror: record 68: more than 64 opens are under way\n"
    expect rows("opens 1").size == 64
  })
}

test "a 10,001st open is refused" with scenarios {
  with_server(() => {
    opens = List.filled_by(10_001, at => "{2 * at}: B 1 camera. {2 * at + 1}: S 1")
    expect play([opens.join(". ")])
      == "capture 1\nerror: record 20004: there are more than 10000 opens\n"
    expect rows("opens 1")
      == List.filled_by(10_000, at => "{at + 1} fg:camera measured {2 * at} 1 0 0 1 -")
  })
}

test "an open can be read as soon as it stops, and may last as long as the clock" with scenarios {
  with_server(() => {
    _ = send("a", live_capture(["0: B 4294967295 backup, Q 1 backup read 8"]))
    expect ask("open 1 1") == ["error: the open is unfinished"]

    _ = send("a", bytes_of(["{latest_ms}: S 4294967295"]))
    expect rows("opens 1") == ["1 bg:backup measured 0 {latest_ms} {latest_ms} 0 0 idle"]
    expect rows("open 1 1") == ["waiting idle {latest_ms} 100.0%"]
    expect ask("summary 1").has("status live")
  })
}

const one_slow_read = [
  "0: Q 1 backup write 8, D 1. 10.26: B 7 camera, Q 2 camera read 8. 100.28: C 1, D 2",
  "110.49: C 2. 130.57: S 7",
]

test "times can be printed with one decimal" with scenarios {
  with_server(() => {
    _ = play(one_slow_read)
    expect rows("blame 1 decimals 1") == ["bg:backup 90.0 100.0%"]
    expect rows("delays 1 decimals 1") == ["fg:camera read bg:backup 90.0 100.0%"]
    expect rows("totals 1 decimals 1")
      == ["fg:camera read 1 90.0 10.2 100.2 90.0", "bg:backup write 1 0.0 100.3 100.3 0.0"]
    expect rows("worst 1 decimals 1") == ["fg:camera read 10.3 90.0 10.2 100.2 bg:backup=90.0"]
    expect rows("opens 1 decimals 1")
      == ["1 fg:camera measured 10.3 120.3 90.0 10.2 20.1 bg:backup"]
    expect Set.of(ask("summary 1 decimals 1"))
      .has_all(Set.of(["observed_ms 130.6", "foreground_read_wait_ms 90.0", "events 8"]))
  })
}

test "the choice of decimals lasts for one request" with scenarios {
  with_server(() => {
    _ = play(one_slow_read)
    expect rows("worst 1 all decimals 0") == ["fg:camera read 10 90 10 100 bg:backup=90"]
    expect rows("open 1 1 decimals 3")
      == ["waiting bg:backup 90.020 74.8%", "service fg:camera 10.210 8.5%", "other - 20.080 16.7%"]
    expect ask("blame 1")[1..] == ["bg:backup 90.020000 100.0%"]
    expect ask("blame 1 decimals 6")[1..] == ["bg:backup 90.020000 100.0%"]
  })
}

test "rows of very little time stay, and are padded to fit what's printed" with scenarios {
  with_server(() => {
    _ = play(["0: Q 1 backup write 8, D 1, Q 2 camera read 8. 0.1: C 1. 0.4: D 2. 5.4: C 2"])
    expect rows("worst 1 decimals 0") == ["fg:camera read 0 0 5 5 idle=0 bg:backup=0"]
    expect send("engineer", "blame 1 decimals 0\n").lines() == [
      "waited_for  wait_ms  share",
      "idle              0  75.0%",
      "bg:backup         0  25.0%",
      "",
    ]
  })
}

const three_unfinished_opens = "0.25: B 1 camera. 0.35: B 2 maps. 999.96: B 3 camera"

test "a half goes to the even digit, and rounding may carry" with scenarios {
  with_server(() => {
    _ = play([three_unfinished_opens])
    expect rows("opens 1 decimals 1") == [
      "1 fg:camera unfinished 0.2 - - - - -",
      "2 fg:maps unfinished 0.4 - - - - -",
      "3 fg:camera unfinished 1000.0 - - - - -",
    ]
  })
}

test "the latest time can be rounded up" with scenarios {
  with_server(() => {
    _ = play(["{latest_ms}: B 1 camera"])
    expect rows("opens 1 decimals 0") == ["1 fg:camera unfinished 9223372036855 - - - - -"]
    expect rows("opens 1 decimals 5") == ["1 fg:camera unfinished 9223372036854.77581 - - - - -"]
  })
}

test "errors are the same with decimals" with scenarios {
  with_server(() => {
    _ = play([three_unfinished_opens])
    expect ask("blame 0 decimals 1") == ["error: no such capture"]
    expect ask("open 1 1 decimals 1") == ["error: the open is unfinished"]
    expect ask("open 1 4 decimals 1") == ["error: no such open"]
  })
}

test "any other use of decimals isn't a command" with scenarios {
  with_server(() => {
    _ = play([three_unfinished_opens])
    line = each(
      "blame 1 decimals 7",
      "blame 1 decimals 01",
      "blame 1 decimals",
      "worst 1 decimals 1 all",
      "depths 1 decimals 1",
      "forget 1 decimals 1",
      "depths 1 decimals 6",
      "captures decimals 1",
      "capture pixel decimals 1",
      "capture decimals 1",
      "blame 1 decimals 1 decimals 1",
      "blame 1 decimals +",
      "blame 1 decimals -0",
      "open 1 decimals 1",
      "decimals 1",
    )
    reply = write_bytes("b", "{line}\ncaptures\n", 1s)
    expect reply.bytes() == "error: not a command\n" and reply.is_closed()
    expect rows("captures") == ["1 pixel ended"]
  })
}

test "a phone may still be named decimals" with scenarios {
  with_server(() => { expect send("a", "capture decimals\n") == "capture 1\n" })
}

test "times still add up where the nearest wouldn't" with scenarios {
  with_server(() => {
    // The read waits 0.4 ms for the backup and 0.3 for an idle device, and is served in 0.6.
    _ = play([
      "0: B 1 camera, Q 1 backup write 8, D 1, Q 2 camera read 8. 0.4: C 1. 0.7: D 2",
      "1.3: C 2. 2.1: S 1",
    ])
    expect rows("worst 1 decimals 0") == ["fg:camera read 0 1 0 1 bg:backup=1 idle=0"]
    expect rows("totals 1 decimals 0")[0] == "fg:camera read 1 1 0 1 1"
    expect rows("blame 1 decimals 0") == ["bg:backup 1 57.1%", "idle 0 42.9%"]
    expect rows("opens 1 decimals 0") == ["1 fg:camera measured 0 2 1 0 1 bg:backup"]
    expect rows("open 1 1 decimals 0") == [
      "waiting bg:backup 1 19.0%",
      "waiting idle 0 14.3%",
      "service fg:camera 0 28.6%",
      "other - 1 38.1%",
    ]
  })
}

// A phone sends 3,000 opens, so that `opens 1` has to be sent in pieces. Then memory runs short.
fn with_short_memory(scenario: fn(Text)) {
  with_server(() => {
    _ = play([List.filled(3000, "0: B 1 camera, S 1").join(". ")])
    whole = send("engineer", "opens 1\n")
    runtime.simulate_memory_shortage(true)
    scenario(whole)
  })
}

// Together, these engineers take all the memory that's kept for answers.
fn stall_readers() {
  for number in 0..12 { _ = write_bytes("stalled-{number}", "opens 1\n", 0s) }

  wait(1s)
}

test "a full server still gives a long answer" with scenarios {
  with_short_memory(whole => {
    expect send("b", "capture pixel\n") == "error: no room for another capture\n"
    expect send("engineer", "opens 1\n") == whole
  })
}

test "a long answer waits for memory until another engineer has gone" with scenarios {
  with_short_memory(whole => {
    stall_readers()
    expect send("engineer", "opens 1\n") == ""
    close("stalled-0")
    expect send("engineer", "") == whole
  })
}

test "a long answer gives up on memory after 30 seconds, and short ones don't wait" with scenarios {
  with_short_memory(whole => {
    stall_readers()
    expect send("engineer", "forget 9\nopens 1\n") == "error: no such capture\n\n"
    wait(28s)
    expect send("engineer", "") == ""
    reply = write_bytes("engineer", "", 2s)
    expect reply.bytes() == "error: the server is full\n" and reply.is_closed()

    expect send("other", "summary 1\n").starts_with("phone ")
    expect send("other", "captures\n").starts_with("capture ")
    expect send("stalled-0", "") == whole
  })
}
