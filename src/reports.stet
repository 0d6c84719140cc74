// Lays out what engineers read.
import unicode
import ./state { Capture }

pub type Report = summary

pub fn captures(all: [(Int, Capture)]) -> Text {
  var rows: List<List<Text>> = [["capture", "phone", "status"]]
  for (id, capture) in all { rows.push(["{id}", capture.phone, capture.status.name]) }

  unicode.format_table(rows, [])
}

pub fn lay_out(report: Report, capture: Capture) -> Text {
  match report {
    :summary => summary(capture)
  }
}

fn summary(capture: Capture) -> Text {
  counts = capture.findings.counts
  reads = capture.findings.statistics.foreground_reads
  status = if capture.status is :refused(reason) { "refused {reason}" } else { capture.status.name }
  unicode.format_table(
    [
      ["phone", capture.phone],
      ["status", status],
      ["events", "{counts.events}"],
      ["observed_ms", milliseconds(capture.findings.depths.observed)],
      ["requests", "{counts.queued}"],
      ["measured", "{counts.measured}"],
      ["excluded", "{counts.excluded}"],
      ["unfinished", "{counts.unfinished}"],
      ["losses", "{counts.losses}"],
      ["events_lost", "{counts.events_lost}"],
      ["stray_completions", "{counts.stray_completions}"],
      ["foreground_reads", "{reads.requests}"],
      ["foreground_read_wait_ms", milliseconds(reads.wait())],
    ],
    [],
  )
}

// Shows every nanosecond, so that the printed times add up exactly too.
fn milliseconds(nanos: i128) -> Text { "{nanos / 1_000_000}.{Int(nanos % 1_000_000).zero_pad(6)}" }

expect milliseconds(0) == "0.000000" and milliseconds(1_200_000_034) == "1200.000034"
