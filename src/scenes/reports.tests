// Checks the reports on requests against examples that were worked out by hand.
import server/scenarios
import /src/main { with_server }
import ./helpers { ask, expect_in_summary, latest_ms, play, rows, slow_launch, stuck_launch }

test "the reports show who kept the foreground reads waiting" with scenarios {
  with_server(() => {
    _ = play(slow_launch)
    expect ask("blame 1") == [
      "waited_for wait_ms share",
      "bg:backup 800.000000 53.3%",
      "bg:update 600.000000 40.0%",
      "idle 100.000000 6.7%",
    ]
    expect ask("delays 1")[1..] == [
      "fg:camera read bg:backup 800.000000 53.3%",
      "fg:camera read bg:update 600.000000 40.0%",
      "fg:camera read idle 100.000000 6.7%",
      "bg:update write bg:backup 200.000000 100.0%",
    ]
    expect ask("totals 1")[1..] == [
      "fg:camera read 2 1500.000000 300.000000 1800.000000 750.000000",
      "bg:update write 1 200.000000 400.000000 600.000000 200.000000",
      "bg:backup write 1 0.000000 800.000000 800.000000 0.000000",
    ]

    times = "1100.000000 750.000000 150.000000 900.000000"
    photo = "fg:camera read {times} bg:backup=400.000000 bg:update=300.000000 idle=50.000000"
    update = "bg:update write 1200.000000 200.000000 400.000000 600.000000 bg:backup=200.000000"
    expect ask("worst 1")[1..] == [photo, photo]
    expect ask("worst 1 all")[1..] == [photo, photo, update]
    expect ask("depths 1")[1..] == ["0 0 2 0.60 0 2 1.20", "1 0 2 0.75 0 1 0.15"]
  })
}

test "a capture in which no time has passed has empty tables" with scenarios {
  with_server(() => {
    _ = play(["1000: Q 1 backup write 512"])
    for report in ["blame", "delays", "totals", "worst"] { expect ask("{report} 1").size == 1 }

    expect ask("depths 1")[1..] == ["0 1 1 - 0 0 -"]
  })
}

test "the latest time and the largest sizes and losses are reported exactly" with scenarios {
  with_server(() => {
    most = u32.max_value()
    _ = play([
      "0: L {most}, L {most}, Q {most} backup write {most} on 255, D {most}",
      "0: Q 1 camera read {most} on 255, Q 2 camera read {most} on 255, F 2 1",
      "{latest_ms}: D 1, C 1",
    ])
    twice = "18446744073709.551614"
    expect ask("summary 1").has("events_lost 8589934590")
    expect ask("blame 1")[1..] == ["bg:backup {twice} 100.0%"]
    expect ask("totals 1")[1..] == ["fg:camera read 2 {twice} 0.000000 {twice} {latest_ms}"]
    expect ask("depths 1")[1..] == ["255 0 2 1.00 1 2 1.00"]
  })
}

test "a request that spans a loss is in no table, and its successor blames the unknown"
    with scenarios {
  with_server(() => {
    _ = play(stuck_launch + ["5000: L 40, D 3, Q 1 camera read 8. 5010: C 3, D 1. 5011: C 1"])
    expect ask("summary 1")[4..8] == ["requests 5", "measured 1", "excluded 4", "unfinished 0"]
    expect ask("delays 1")[1..] == ["fg:camera read unknown 10.000000 100.0%"]
    expect ask("totals 1").size == 2 and ask("worst 1 all").size == 2
  })
}

test "a wait that goes on after unseen work has completed is blamed on who was there"
    with scenarios {
  with_server(() => {
    // Tag 9 was dispatched before the capture began.
    _ = play(["0: Q 1 camera read 8. 1: C 9, Q 2 backup write 512, D 2. 1000: C 2, D 1. 1001: C 1"])
    expect ask("blame 1")[1..] == ["bg:backup 999.000000 99.9%", "unknown 1.000000 0.1%"]
  })
}

test "a bystander keeps its blame if lost work only shows after the wait has ended" with scenarios {
  with_server(() => {
    _ = play([
      "0: Q 1 backup write 2048, D 1. 1: L 1",
      "2: B 1 camera, Q 2 maps write 1, D 2, Q 3 camera read 8",
      "900: C 2, D 3. 901: C 3, S 1. 902: C 1",
    ])
    expect rows("blame 1") == ["fg:maps 898 100.0%"]
    expect rows("opens 1") == ["1 fg:camera measured 2 899 898 1 0 fg:maps"]
    expect_in_summary(["measured 2", "excluded 1", "stray_completions 1"])
  })
}

test "a piece whose completion is never sent goes on being blamed" with scenarios {
  with_server(() => {
    _ = play(["0: Q 9 backup write 800, D 9. 1000: Q 1 camera read 8. 1100: D 1. 1101: C 1"])
    expect rows("blame 1") == ["bg:backup 100 100.0%"]
    expect_in_summary(["unfinished 1", "stray_completions 0"])
  })
}

test "a completion that's repeated after its tag is reused finishes the new request"
    with scenarios {
  with_server(() => {
    _ = play(["0: Q 1 backup write 8, D 1. 1: C 1, Q 1 camera read 8, D 1. 3: C 1. 900: C 1"])
    expect rows("totals 1") == ["bg:backup write 1 0 1 1 0", "fg:camera read 1 0 2 2 0"]
    expect_in_summary(["measured 2", "stray_completions 1"])
  })
}
