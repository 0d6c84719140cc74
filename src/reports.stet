// Lays out what engineers read.
//
// Every table is laid out a piece at a time. The last piece is returned, and any others go to
// `send`.
import ./activities { activity_of }
import ./breakdown { Breakdown }
import ./collector { Findings }
import ./depths { Depth, Depths, Gauge }
import ./footprint
import ./opens { Open }
import ./requests { Operation }
import ./rounding { Decimals, apportion, is_rounding, nearest, open_times, request_times, unit_of }
import ./state { Capture, Listed }
import ./statistics { Totals, Worst }
import ./tables
import ./units { Culprit, Nanos, idle }

pub type Report =
  | summary
  | blame
  | delays
  | totals
  | worst_foreground_reads
  | worst
  | depths
  | opens
  | open(number: Int)

// The bytes that a report holds while an engineer reads its pieces. It's none if there's only one.
pub fn bytes_to_book(report: Report, capture: Capture) -> Size? {
  findings = capture.findings.value
  statistics = findings.statistics
  rows = match report {
    :summary | :blame | :depths | :open(_) => return none  // Even the largest fits in one piece.
    :delays => statistics.totals.map((_, totals) => totals.waits.count(wait => wait > 0)).sum()
    :totals => statistics.totals.size
    :worst_foreground_reads => rows_and_culprits(statistics.worst_foreground_reads)
    :worst => rows_and_culprits(statistics.worst)
    :opens => findings.opens.size
  }

  // Once a live capture has newer findings, only this answer keeps the old ones in memory.
  footprint.of_answer(rows, if capture.status is :live { findings.size_of_copy } else { 0 })
}

fn rows_and_culprits(list: Worst) -> Int {
  list.lives.sum(life => 1 + life.waits.count(wait => wait > 0))
}

pub fn captures_table<E>(all: [Listed], send: fn(Str) fails E) -> Text fails E {
  tables.lay_out([], send, add => {
    add(["capture", "phone", "status"])
    for capture in all { add(["{capture.id}", capture.phone, capture.status]) }
  })
}

pub fn lay_out<E>(
  report: Report,
  capture: Capture,
  decimals: Decimals,
  send: fn(Str) fails E,
) -> Text fails E {
  findings = capture.findings.value
  statistics = findings.statistics
  match report {
    :summary => summary_table(capture, decimals, send)
    :blame => blame_table(findings, decimals, send)
    :delays => delays_table(findings, decimals, send)
    :totals => totals_table(findings, decimals, send)
    :worst_foreground_reads =>
      worst_table(findings, statistics.worst_foreground_reads, decimals, send)
    :worst => worst_table(findings, statistics.worst, decimals, send)
    :depths => depths_table(findings.depths, send)
    :opens => opens_table(findings, decimals, send)
    :open(number) => open_table(findings, number, decimals, send)
  }
}

fn summary_table<E>(capture: Capture, decimals: Decimals, send: fn(Str) fails E) -> Text fails E {
  counts = capture.findings.counts
  reads = capture.findings.statistics.foreground_reads
  status = if capture.status is :refused(reason) { "refused {reason}" } else { capture.status.name }
  tables.lay_out([], send, add => {
    add(["phone", capture.phone])
    add(["status", status])
    add(["events", "{counts.events}"])
    add(["observed_ms", milliseconds(capture.findings.depths.observed, decimals)])
    add(["requests", "{counts.queued}"])
    add(["measured", "{counts.measured}"])
    add(["excluded", "{counts.excluded}"])
    add(["unfinished", "{counts.unfinished}"])
    add(["losses", "{counts.losses}"])
    add(["events_lost", "{counts.events_lost}"])
    add(["stray_completions", "{counts.stray_completions}"])
    add(["foreground_reads", "{reads.requests}"])
    add(["foreground_read_wait_ms", milliseconds(reads.wait(), decimals)])
  })
}

// Who kept foreground reads waiting.
fn blame_table<E>(findings: Findings, decimals: Decimals, send: fn(Str) fails E) -> Text fails E {
  reads = findings.statistics.foreground_reads
  shares = shares_of_wait(reads, decimals)
  tables.lay_out([:left, :right, :right], send, add => {
    add(["waited_for", "wait_ms", "share"])
    for share in shares {
      cells = share_cells(findings, share, reads.wait(), decimals)
      add([cells.culprit, cells.time, cells.percent])
    }
  })
}

// Who delayed whom.
fn delays_table<E>(findings: Findings, decimals: Decimals, send: fn(Str) fails E) -> Text fails E {
  tables.lay_out([:left, :left, :left, :right, :right], send, add => {
    add(["activity", "operation", "waited_for", "wait_ms", "share"])
    for (activity, operation) in by_longest_total_wait(findings) {
      totals = findings.statistics.totals[(activity, operation)]
      for share in shares_of_wait(totals, decimals) {
        cells = share_cells(findings, share, totals.wait(), decimals)
        add([label(findings, activity), operation.name, cells.culprit, cells.time, cells.percent])
      }
    }
  })
}

fn totals_table<E>(findings: Findings, decimals: Decimals, send: fn(Str) fails E) -> Text fails E {
  tables.lay_out([:left, :left, :right, :right, :right, :right, :right], send, add => {
    add([
      "activity", "operation", "requests", "wait_ms", "service_ms", "total_ms", "longest_wait_ms",
    ])
    for (activity, operation) in by_longest_total_wait(findings) {
      totals = findings.statistics.totals[(activity, operation)]
      times = request_times(totals.wait(), totals.service, decimals)
      add([
        label(findings, activity),
        operation.name,
        "{totals.requests}",
        milliseconds(times.wait, decimals),
        milliseconds(times.service, decimals),
        milliseconds(times.total, decimals),
        milliseconds(totals.longest_wait, decimals),
      ])
    }
  })
}

fn worst_table<E>(
  findings: Findings,
  list: Worst,
  decimals: Decimals,
  send: fn(Str) fails E,
) -> Text fails E {
  tables.lay_out([:left, :left, :right, :right, :right, :right], send, add => {
    add([
      "activity", "operation", "queued_at_ms", "wait_ms", "service_ms", "total_ms", "waited_for",
    ])
    for life in list.lives {
      times = request_times(life.wait(), life.service, decimals)
      shares = ranked_shares(widened(life.waits), times.wait, decimals)
      add([
        label(findings, life.job.activity),
        life.job.operation.name,
        milliseconds(life.queued_at, decimals),
        milliseconds(times.wait, decimals),
        milliseconds(times.service, decimals),
        milliseconds(times.total, decimals),
        waited_for_cell(findings, shares, decimals),
      ])
    }
  })
}

fn waited_for_cell(findings: Findings, shares: [Share], decimals: Decimals) -> Text {
  var cell: Text = ""
  for share in shares {
    if not cell.is_empty() { cell.push(' ') }
    cell.add("{label(findings, share.culprit)}={milliseconds(share.rounded, decimals)}")
  }

  cell
}

fn opens_table<E>(findings: Findings, decimals: Decimals, send: fn(Str) fails E) -> Text fails E {
  indexes = List.filled_by(findings.opens.size, index => index)
  in_order = indexes.sorted_by(index => place(findings.opens[index]))
  tables.lay_out([:left, :left, :left, :right, :right, :right, :right, :right], send, add => {
    add([
      "open", "activity", "status", "began_at_ms", "total_ms", "waiting_ms", "service_ms",
      "other_ms", "most_waited_for",
    ])
    for index in in_order {
      open = findings.opens[index]
      var row: List<Text> = [
        "{index + 1}",
        label(findings, open.began_with),
        open.status.name,
        milliseconds(open.began_at, decimals),
      ]
      row.append(match open.status {
        :measured(breakdown) => breakdown_cells(findings, open.began_with, breakdown, decimals)
        :excluded | :unfinished => List.filled(5, "-")
      })

      add(row)
    }
  })
}

// Measured opens come first, longest first. The sort is stable, so ties stay in order of number.
fn place(open: Open) -> Int {
  if open.status is :measured(breakdown) { -breakdown.length } else { 1 }
}

fn breakdown_cells(
  findings: Findings,
  began_with: Culprit,
  breakdown: Breakdown,
  decimals: Decimals,
) -> List<Text> {
  times = open_times(breakdown, decimals)
  most_waited_for = breakdown.most_waited_for(findings.activities, began_with)
  [
    milliseconds(times.total, decimals),
    milliseconds(times.waiting, decimals),
    milliseconds(times.service, decimals),
    milliseconds(times.other, decimals),
    most_waited_for.map(culprit => label(findings, culprit)) else "-",
  ]
}

// Where one open's time went, or why that can't be shown.
fn open_table<E>(findings: Findings, number: Int, decimals: Decimals, send: fn(Str) fails E) -> Text
    fails E {
  open = findings.opens.get(number - 1) else return "error: no such open\n"
  :measured(breakdown) = open.status else return "error: the open is {open.status.name}\n"
  times = open_times(breakdown, decimals)
  waiting = ranked_shares(widened(breakdown.waiting), times.waiting, decimals)
  service = ranked_shares(widened(breakdown.service), times.service, decimals)
  tables.lay_out([:left, :left, :right, :right], send, add => {
    add(["state", "on_device", "time_ms", "share"])
    for (state, shares) in [("waiting", waiting[..]), ("service", service[..])] {
      for share in shares {
        cells = share_cells(findings, share, breakdown.length, decimals)
        add([state, cells.culprit, cells.time, cells.percent])
      }
    }

    if breakdown.other > 0 {
      time = milliseconds(times.other, decimals)
      add(["other", "-", time, percent(breakdown.other, breakdown.length)])
    }
  })
}

fn depths_table<E>(depths: Depths, send: fn(Str) fails E) -> Text fails E {
  queues = depths.queues.keys().sorted()
  tables.lay_out([:right; 7], send, add => {
    add(["queue", "waiting", "peak", "mean", "on_device", "peak", "mean"])
    for queue in queues {
      Depth { waiting, on_device } = depths.queues[queue]
      add([
        "{queue}",
        "{waiting.level}",
        "{waiting.peak}",
        mean_cell(depths, waiting),
        "{on_device.level}",
        "{on_device.peak}",
        mean_cell(depths, on_device),
      ])
    }
  })
}

fn mean_cell(depths: Depths, gauge: Gauge) -> Text {
  hundredths = depths.mean(gauge) else return "-"
  "{hundredths / 100}.{(hundredths % 100).zero_pad(2)}"
}

fn by_longest_total_wait(findings: Findings) -> List<(Culprit, Operation)> {
  totals = findings.statistics.totals
  totals.keys().sorted_by(key => -totals[key].wait())
}

// A culprit's part of some time.
data Share { culprit: Culprit, time: i128, rounded: i128 }

// Returns the culprits that have any of the time, with the longest first. Their rounded times add
// up to `rounded_sum`.
fn ranked_shares(times: [i128], rounded_sum: i128, decimals: Decimals) -> List<Share> {
  proved require is_rounding(rounded_sum, times.sum(), decimals)

  rounded = apportion(times, rounded_sum, decimals)
  var shares = List<Share>()
  for culprit, time in times {
    if time > 0 {
      shares.push(Share { culprit, time, rounded: rounded[culprit] })
    }
  }

  shares.sort_by(share => -share.time)
  shares
}

fn shares_of_wait(totals: Totals, decimals: Decimals) -> List<Share> {
  ranked_shares(totals.waits, nearest(totals.wait(), decimals), decimals)
}

// The cells that end a culprit's row.
data ShareCells { culprit: Text, time: Text, percent: Text }

fn share_cells(findings: Findings, share: Share, whole: i128, decimals: Decimals) -> ShareCells {
  ShareCells {
    culprit: label(findings, share.culprit),
    time: milliseconds(share.rounded, decimals),
    percent: percent(share.time, whole),
  }
}

fn widened(times: [Nanos]) -> List<i128> { times.map(time => i128(time)) }

fn label(findings: Findings, culprit: Culprit) -> Text {
  activity = activity_of(findings.activities, culprit) else {
    return if culprit == idle { "idle" } else { "unknown" }
  }

  if activity.is_foreground { "fg:{activity.name}" } else { "bg:{activity.name}" }
}

fn percent(part: i128, whole: i128) -> Text {
  tenths = part.mul_div(1000, whole, :half_even) else panic("the part is positive, so the whole is")
  "{tenths / 10}.{tenths % 10}%"
}

// Shows the nearest. Times that are in a sum have to be rounded together first, so that the printed
// times add up exactly too.
fn milliseconds(nanos: i128, decimals: Decimals) -> Text {
  rounded = nearest(nanos, decimals)
  if decimals == 0 { return "{rounded / 1_000_000}" }
  fraction = Int(rounded % 1_000_000) / unit_of(decimals)
  "{rounded / 1_000_000}.{fraction.zero_pad(decimals)}"
}

expect milliseconds(0, 6) == "0.000000" and milliseconds(1_200_000_034, 6) == "1200.000034"
expect milliseconds(1_049_000, 2) == "1.05" and milliseconds(9_500_000, 0) == "10"
