// Lays out what engineers read.
import unicode
import ./activities { activity_of }
import ./breakdown { Breakdown }
import ./collector { Findings }
import ./depths { Depths, Gauge }
import ./opens { Open }
import ./reads { Phase }
import ./requests { Operation }
import ./state { Capture }
import ./statistics { Totals, Worst }
import ./units { Culprit, Nanos, idle }

pub type Report =
  | summary
  | blame
  | delays
  | totals
  | worst_foreground_reads
  | worst
  | depths
  | opens

// The bytes that it takes to lay out and send a row with the longest names.
pub const memory_per_row = 768

// Only two can outgrow a connection's own share. `delays` has a row for each pair, and `opens` has
// one for each open, which is twice as wide.
pub fn memory_needed(report: Report, capture: Capture) -> Int {
  if report is :opens { return capture.findings.opens.size * 2 * memory_per_row }
  if report is not :delays { return 0 }
  rows = capture.findings.statistics.totals.map((_, totals) => totals.waits.count(wait => wait > 0))
  rows.sum() * memory_per_row
}

pub fn captures(all: [(Int, Capture)]) -> Text {
  var rows: List<List<Text>> = [["capture", "phone", "status"]]
  for (id, capture) in all { rows.push(["{id}", capture.phone, capture.status.name]) }

  unicode.format_table(rows, [])
}

pub fn lay_out(report: Report, capture: Capture) -> Text {
  findings = capture.findings.value
  match report {
    :summary => summary(capture)
    :blame => blame(findings)
    :delays => delays(findings)
    :totals => totals_table(findings)
    :worst_foreground_reads => worst(findings, findings.statistics.worst_foreground_reads)
    :worst => worst(findings, findings.statistics.worst)
    :depths => depths_table(findings.depths)
    :opens => opens_table(findings)
  }
}

fn summary(capture: Capture) -> Text {
  counts = capture.findings.counts
  reads = capture.findings.statistics.foreground_reads
  status = if capture.status is :refused(reason) { "refused {reason}" } else { capture.status.name }
  unicode.format_table(
    [
      ["phone", capture.phone],
      ["status", status],
      ["events", "{counts.events}"],
      ["observed_ms", milliseconds(capture.findings.depths.observed)],
      ["requests", "{counts.queued}"],
      ["measured", "{counts.measured}"],
      ["excluded", "{counts.excluded}"],
      ["unfinished", "{counts.unfinished}"],
      ["losses", "{counts.losses}"],
      ["events_lost", "{counts.events_lost}"],
      ["stray_completions", "{counts.stray_completions}"],
      ["foreground_reads", "{reads.requests}"],
      ["foreground_read_wait_ms", milliseconds(reads.wait())],
    ],
    [],
  )
}

// Who kept foreground reads waiting.
fn blame(findings: Findings) -> Text {
  reads = findings.statistics.foreground_reads
  var rows: List<List<Text>> = [["waited_for", "wait_ms", "share"]]
  for (culprit, wait) in ranked(reads.waits) {
    rows.push([label(findings, culprit), milliseconds(wait), percent(wait, reads.wait())])
  }

  unicode.format_table(rows, [:left, :right, :right])
}

// Who delayed whom.
fn delays(findings: Findings) -> Text {
  var rows: List<List<Text>> = [["activity", "operation", "waited_for", "wait_ms", "share"]]
  for ((activity, operation), totals) in by_longest_total_wait(findings) {
    for (culprit, wait) in ranked(totals.waits) {
      rows.push([
        label(findings, activity),
        operation.name,
        label(findings, culprit),
        milliseconds(wait),
        percent(wait, totals.wait()),
      ])
    }
  }

  unicode.format_table(rows, [:left, :left, :left, :right, :right])
}

fn totals_table(findings: Findings) -> Text {
  var rows: List<List<Text>> = [
    ["activity", "operation", "requests", "wait_ms", "service_ms", "total_ms", "longest_wait_ms"],
  ]
  for ((activity, operation), totals) in by_longest_total_wait(findings) {
    rows.push([
      label(findings, activity),
      operation.name,
      "{totals.requests}",
      milliseconds(totals.wait()),
      milliseconds(totals.service),
      milliseconds(totals.duration),
      milliseconds(totals.longest_wait),
    ])
  }

  unicode.format_table(rows, [:left, :left, :right, :right, :right, :right, :right])
}

fn worst(findings: Findings, list: Worst) -> Text {
  var rows: List<List<Text>> = [
    ["activity", "operation", "queued_at_ms", "wait_ms", "service_ms", "total_ms", "waited_for"],
  ]
  for life in list.lives {
    shares = ranked_times(life.waits)
      .map(((culprit, wait)) => "{label(findings, culprit)}={milliseconds(wait)}")
    rows.push([
      label(findings, life.job.activity),
      life.job.operation.name,
      milliseconds(life.queued_at),
      milliseconds(life.wait()),
      milliseconds(life.service),
      milliseconds(life.duration()),
      shares.join(" "),
    ])
  }

  unicode.format_table(rows, [:left, :left, :right, :right, :right, :right])
}

fn opens_table(findings: Findings) -> Text {
  var rows: List<List<Text>> = [
    [
      "open", "activity", "status", "began_at_ms", "total_ms", "waiting_ms", "service_ms",
      "other_ms", "most_waited_for",
    ],
  ]
  indexes = List.filled_by(findings.opens.size, index => index)
  for index in indexes.sorted_by(index => place(findings.opens[index])) {
    open = findings.opens[index]
    var row: List<Text> = [
      "{index + 1}",
      label(findings, open.activity),
      open.status.name,
      milliseconds(open.began_at),
    ]
    row.append(match open.status {
      :measured(breakdown) => breakdown_cells(findings, breakdown)
      :excluded | :unfinished => List.filled(5, "-")
    })

    rows.push(row)
  }

  unicode.format_table(rows, [:left, :left, :left, :right, :right, :right, :right, :right])
}

// Measured opens come first, longest first. The sort is stable, so ties stay in order of number.
fn place(open: Open) -> Int {
  if open.status is :measured(breakdown) { -breakdown.length } else { 1 }
}

fn breakdown_cells(findings: Findings, breakdown: Breakdown) -> List<Text> {
  most_waited_for =
    ranked_times(breakdown.waiting).first().map(((culprit, _)) => label(findings, culprit))
  [
    milliseconds(breakdown.length),
    milliseconds(breakdown.waiting.sum()),
    milliseconds(breakdown.service.sum()),
    milliseconds(breakdown.other),
    most_waited_for else "-",
  ]
}

// Where one open's time went, or why that can't be shown.
pub fn open_table(findings: Findings, number: Int) -> Text {
  open = findings.opens.get(number - 1) else return "error: no such open\n"
  :measured(breakdown) = open.status else return "error: the open is {open.status.name}\n"
  var rows: List<List<Text>> = [["state", "on_device", "time_ms", "share"]]
  for (culprit, time) in ranked_times(breakdown.waiting) {
    rows.push(open_row(:waiting, label(findings, culprit), time, breakdown.length))
  }

  for (culprit, time) in ranked_times(breakdown.service) {
    rows.push(open_row(:service, label(findings, culprit), time, breakdown.length))
  }

  if breakdown.other > 0 {
    rows.push(open_row(:other, "-", breakdown.other, breakdown.length))
  }

  unicode.format_table(rows, [:left, :left, :right, :right])
}

fn open_row(phase: Phase, on_device: Str, time: i128, length: Nanos) -> List<Text> {
  [phase.name, on_device, milliseconds(time), percent(time, length)]
}

fn depths_table(depths: Depths) -> Text {
  var rows: List<List<Text>> = [["queue", "waiting", "peak", "mean", "on_device", "peak", "mean"]]
  for queue in depths.queues.keys().sorted() {
    depth = depths.queues[queue]
    cells = [depth.waiting, depth.on_device].flat_map(gauge => gauge_cells(depths, gauge))
    rows.push(["{queue}"] + cells)
  }

  unicode.format_table(rows, [:right; 7])
}

fn gauge_cells(depths: Depths, gauge: Gauge) -> List<Text> {
  mean = depths.mean(gauge).map(mean => "{mean / 100}.{(mean % 100).zero_pad(2)}")
  ["{gauge.level}", "{gauge.peak}", mean else "-"]
}

fn by_longest_total_wait(findings: Findings) -> List<((Culprit, Operation), Totals)> {
  all = findings.statistics.totals.map((key, totals) => (key, totals))
  all.sorted_by(((_, totals)) => -totals.wait())
}

// Returns the culprits that were waited for at all, with the longest wait first.
fn ranked(waits: [i128]) -> List<(Culprit, i128)> {
  var found = List<(Culprit, i128)>()
  for culprit, wait in waits {
    if wait > 0 { found.push((culprit, wait)) }
  }

  found.sorted_by(((_, wait)) => -wait)
}

fn ranked_times(times: [Nanos]) -> List<(Culprit, i128)> { ranked(times.map(time => i128(time))) }

fn label(findings: Findings, culprit: Culprit) -> Text {
  activity = activity_of(findings.activities, culprit) else {
    return if culprit == idle { "idle" } else { "unknown" }
  }

  if activity.is_foreground { "fg:{activity.name}" } else { "bg:{activity.name}" }
}

fn percent(part: i128, whole: i128) -> Text {
  tenths = part.mul_div(1000, whole, :half_even) else panic("the part is positive, so the whole is")
  "{tenths / 10}.{tenths % 10}%"
}

// Shows every nanosecond, so that the printed times add up exactly too.
fn milliseconds(nanos: i128) -> Text { "{nanos / 1_000_000}.{Int(nanos % 1_000_000).zero_pad(6)}" }

expect milliseconds(0) == "0.000000" and milliseconds(1_200_000_034) == "1200.000034"
