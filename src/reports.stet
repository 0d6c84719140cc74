// Lays out what engineers read.
import unicode
import ./activities { activity_of }
import ./breakdown { Breakdown }
import ./collector { Findings }
import ./depths { Depths, Gauge }
import ./long_table
import ./opens { Open }
import ./reads { Phase }
import ./requests { Operation }
import ./rounding { Decimals, apportion, nearest, open_times, request_times, unit_of }
import ./state { Capture, Listed }
import ./statistics { Totals, Worst }
import ./units { Culprit, Nanos, idle }

pub type Report =
  | summary
  | blame
  | delays
  | totals
  | worst_foreground_reads
  | worst
  | depths
  | opens
  | open(number: Int)

// Even with the longest names and times, a row is under 320 bytes.
const rows_in_one_piece = long_table.piece_size / 320

// This covers a piece with room to spare, the connection's buffer, and the order of the rows.
const memory_for_pieces = 5 * long_table.piece_size

// The bytes that a report holds while an engineer reads its pieces. It's 0 if there's only one.
pub fn memory_needed(report: Report, capture: Capture) -> Size {
  findings = capture.findings.value
  statistics = findings.statistics
  rows = match report {
    :summary | :blame | :depths | :open(_) => return 0
    :delays => statistics.totals.map((_, totals) => totals.waits.count(wait => wait > 0)).sum()
    :totals => statistics.totals.size
    :worst_foreground_reads => rows_and_culprits(statistics.worst_foreground_reads)
    :worst => rows_and_culprits(statistics.worst)
    :opens => findings.opens.size
  }

  if rows <= rows_in_one_piece { return 0 }

  // Once a live capture has newer findings, only this answer keeps the old ones in memory.
  memory_for_pieces + (if capture.status is :live { findings.memory_per_copy } else { 0 })
}

fn rows_and_culprits(list: Worst) -> Int {
  list.lives.sum(life => 1 + life.waits.count(wait => wait > 0))
}

pub fn memory_needed_for_list(captures: Size) -> Size {
  if captures <= rows_in_one_piece { 0 } else { memory_for_pieces + 160 * captures }
}

// A table that can be long is laid out a piece at a time. All but its last piece go to `send`.
pub fn captures<E>(all: [Listed], send: fn(Str) fails E) -> Text fails E {
  long_table.lay_out([], send, add => {
    add(["capture", "phone", "status"])
    for capture in all { add(["{capture.id}", capture.phone, capture.status]) }
  })
}

pub fn lay_out<E>(
  report: Report,
  capture: Capture,
  decimals: Decimals,
  send: fn(Str) fails E,
) -> Text fails E {
  findings = capture.findings.value
  statistics = findings.statistics
  match report {
    :summary => summary(capture, decimals)
    :blame => blame(findings, decimals)
    :delays => delays(findings, decimals, send)
    :totals => totals_table(findings, decimals, send)
    :worst_foreground_reads => worst(findings, statistics.worst_foreground_reads, decimals, send)
    :worst => worst(findings, statistics.worst, decimals, send)
    :depths => depths_table(findings.depths)
    :opens => opens_table(findings, decimals, send)
    :open(number) => open_table(findings, number, decimals)
  }
}

fn summary(capture: Capture, decimals: Decimals) -> Text {
  counts = capture.findings.counts
  reads = capture.findings.statistics.foreground_reads
  status = if capture.status is :refused(reason) { "refused {reason}" } else { capture.status.name }
  unicode.format_table(
    [
      ["phone", capture.phone],
      ["status", status],
      ["events", "{counts.events}"],
      ["observed_ms", milliseconds(capture.findings.depths.observed, decimals)],
      ["requests", "{counts.queued}"],
      ["measured", "{counts.measured}"],
      ["excluded", "{counts.excluded}"],
      ["unfinished", "{counts.unfinished}"],
      ["losses", "{counts.losses}"],
      ["events_lost", "{counts.events_lost}"],
      ["stray_completions", "{counts.stray_completions}"],
      ["foreground_reads", "{reads.requests}"],
      ["foreground_read_wait_ms", milliseconds(reads.wait(), decimals)],
    ],
    [],
  )
}

// Who kept foreground reads waiting.
fn blame(findings: Findings, decimals: Decimals) -> Text {
  reads = findings.statistics.foreground_reads
  var rows: List<List<Text>> = [["waited_for", "wait_ms", "share"]]
  rounded = apportion(reads.waits, nearest(reads.wait(), decimals), decimals)
  for (culprit, wait) in ranked(reads.waits) {
    rows.push([
      label(findings, culprit),
      milliseconds(rounded[culprit], decimals),
      percent(wait, reads.wait()),
    ])
  }

  unicode.format_table(rows, [:left, :right, :right])
}

// Who delayed whom.
fn delays<E>(findings: Findings, decimals: Decimals, send: fn(Str) fails E) -> Text fails E {
  long_table.lay_out([:left, :left, :left, :right, :right], send, add => {
    add(["activity", "operation", "waited_for", "wait_ms", "share"])
    for (activity, operation) in by_longest_total_wait(findings) {
      totals = findings.statistics.totals[(activity, operation)]
      rounded = apportion(totals.waits, nearest(totals.wait(), decimals), decimals)
      for (culprit, wait) in ranked(totals.waits) {
        add([
          label(findings, activity),
          operation.name,
          label(findings, culprit),
          milliseconds(rounded[culprit], decimals),
          percent(wait, totals.wait()),
        ])
      }
    }
  })
}

fn totals_table<E>(findings: Findings, decimals: Decimals, send: fn(Str) fails E) -> Text fails E {
  long_table.lay_out([:left, :left, :right, :right, :right, :right, :right], send, add => {
    add([
      "activity", "operation", "requests", "wait_ms", "service_ms", "total_ms", "longest_wait_ms",
    ])
    for (activity, operation) in by_longest_total_wait(findings) {
      totals = findings.statistics.totals[(activity, operation)]
      times = request_times(totals.wait(), totals.service, decimals)
      add([
        label(findings, activity),
        operation.name,
        "{totals.requests}",
        milliseconds(times.wait, decimals),
        milliseconds(times.service, decimals),
        milliseconds(times.total, decimals),
        milliseconds(totals.longest_wait, decimals),
      ])
    }
  })
}

fn worst<E>(findings: Findings, list: Worst, decimals: Decimals, send: fn(Str) fails E) -> Text
    fails E {
  long_table.lay_out([:left, :left, :right, :right, :right, :right], send, add => {
    add([
      "activity", "operation", "queued_at_ms", "wait_ms", "service_ms", "total_ms", "waited_for",
    ])
    for life in list.lives {
      times = request_times(life.wait(), life.service, decimals)
      waits = widened(life.waits)
      rounded = apportion(waits, times.wait, decimals)
      shares = ranked(waits).map(
        ((culprit, _)) => "{label(findings, culprit)}={milliseconds(rounded[culprit], decimals)}"
      )
      add([
        label(findings, life.job.activity),
        life.job.operation.name,
        milliseconds(life.queued_at, decimals),
        milliseconds(times.wait, decimals),
        milliseconds(times.service, decimals),
        milliseconds(times.total, decimals),
        shares.join(" "),
      ])
    }
  })
}

fn opens_table<E>(findings: Findings, decimals: Decimals, send: fn(Str) fails E) -> Text fails E {
  indexes = List.filled_by(findings.opens.size, index => index)
  in_order = indexes.sorted_by(index => place(findings.opens[index]))
  long_table.lay_out([:left, :left, :left, :right, :right, :right, :right, :right], send, add => {
    add([
      "open", "activity", "status", "began_at_ms", "total_ms", "waiting_ms", "service_ms",
      "other_ms", "most_waited_for",
    ])
    for index in in_order {
      open = findings.opens[index]
      var row: List<Text> = [
        "{index + 1}",
        label(findings, open.began_with),
        open.status.name,
        milliseconds(open.began_at, decimals),
      ]
      row.append(match open.status {
        :measured(breakdown) => breakdown_cells(findings, open.began_with, breakdown, decimals)
        :excluded | :unfinished => List.filled(5, "-")
      })

      add(row)
    }
  })
}

// Measured opens come first, longest first. The sort is stable, so ties stay in order of number.
fn place(open: Open) -> Int {
  if open.status is :measured(breakdown) { -breakdown.length } else { 1 }
}

fn breakdown_cells(
  findings: Findings,
  began_with: Culprit,
  breakdown: Breakdown,
  decimals: Decimals,
) -> List<Text> {
  times = open_times(breakdown, decimals)
  most_waited_for = breakdown.most_waited_for(findings.activities, began_with)
  [
    milliseconds(times.total, decimals),
    milliseconds(times.waiting, decimals),
    milliseconds(times.service, decimals),
    milliseconds(times.other, decimals),
    most_waited_for.map(culprit => label(findings, culprit)) else "-",
  ]
}

// Where one open's time went, or why that can't be shown.
fn open_table(findings: Findings, number: Int, decimals: Decimals) -> Text {
  open = findings.opens.get(number - 1) else return "error: no such open\n"
  :measured(breakdown) = open.status else return "error: the open is {open.status.name}\n"
  var rows: List<List<Text>> = [["state", "on_device", "time_ms", "share"]]
  times = open_times(breakdown, decimals)
  for (phase, parts, whole) in [
    (Phase.waiting, widened(breakdown.waiting), times.waiting),
    (Phase.service, widened(breakdown.service), times.service),
    (Phase.other, widened([breakdown.other]), times.other),
  ] {
    rounded = apportion(parts, whole, decimals)
    for (culprit, time) in ranked(parts) {
      rows.push([
        phase.name,
        if phase is :other { "-" } else { label(findings, culprit) },
        milliseconds(rounded[culprit], decimals),
        percent(time, breakdown.length),
      ])
    }
  }

  unicode.format_table(rows, [:left, :left, :right, :right])
}

fn depths_table(depths: Depths) -> Text {
  var rows: List<List<Text>> = [["queue", "waiting", "peak", "mean", "on_device", "peak", "mean"]]
  for queue in depths.queues.keys().sorted() {
    depth = depths.queues[queue]
    cells = [depth.waiting, depth.on_device].flat_map(gauge => gauge_cells(depths, gauge))
    rows.push(["{queue}"] + cells)
  }

  unicode.format_table(rows, [:right; 7])
}

fn gauge_cells(depths: Depths, gauge: Gauge) -> List<Text> {
  mean = depths.mean(gauge).map(mean => "{mean / 100}.{(mean % 100).zero_pad(2)}")
  ["{gauge.level}", "{gauge.peak}", mean else "-"]
}

fn by_longest_total_wait(findings: Findings) -> List<(Culprit, Operation)> {
  totals = findings.statistics.totals
  totals.keys().sorted_by(key => -totals[key].wait())
}

// Returns the culprits that were waited for at all, with the longest wait first.
fn ranked(waits: [i128]) -> List<(Culprit, i128)> {
  var found = List<(Culprit, i128)>()
  for culprit, wait in waits {
    if wait > 0 { found.push((culprit, wait)) }
  }

  found.sorted_by(((_, wait)) => -wait)
}

fn widened(times: [Nanos]) -> List<i128> { times.map(time => i128(time)) }

fn label(findings: Findings, culprit: Culprit) -> Text {
  activity = activity_of(findings.activities, culprit) else {
    return if culprit == idle { "idle" } else { "unknown" }
  }

  if activity.is_foreground { "fg:{activity.name}" } else { "bg:{activity.name}" }
}

fn percent(part: i128, whole: i128) -> Text {
  tenths = part.mul_div(1000, whole, :half_even) else panic("the part is positive, so the whole is")
  "{tenths / 10}.{tenths % 10}%"
}

// Shows the nearest. Times that are in a sum have to be rounded together first, so that the printed
// times add up exactly too.
fn milliseconds(nanos: i128, decimals: Decimals) -> Text {
  rounded = nearest(nanos, decimals)
  if decimals == 0 { return "{rounded / 1_000_000}" }
  fraction = Int(rounded % 1_000_000) / unit_of(decimals)
  "{rounded / 1_000_000}.{fraction.zero_pad(decimals)}"
}

expect milliseconds(0, 6) == "0.000000" and milliseconds(1_200_000_034, 6) == "1200.000034"
expect milliseconds(1_049_000, 2) == "1.05" and milliseconds(9_500_000, 0) == "10"
