// Gives drawn records to a collector, and compares all that engineers can read with the model.
import random
import ./collector { Collector }
import ./drawn { Step, accepted_stream, likely_step, opening, record_of }
import ./model { Model }
import ./model_reports as expected
import ./rounding { Decimals, all_decimals }
import ./shorthand { nanos_of }
import ./wire { Record }

fn apply(edit collector: Collector, record: Record) {
  match record {
    :declare(id, activity) => collector.declare(id, activity)
    :event(time, event) => collector.apply(time, event)
    :end => {}
  }
}

fn capture_of(collector: Collector) -> Capture {
  Capture { phone: "pixel", findings: Frozen.of(collector.findings()) }
}

fn capture_after(records: [Record]) -> Capture {
  var collector = Collector()
  for record in records { apply(edit collector, record) }

  capture_of(collector)
}

// The collector carries on after a refusal here, so the reports would show any trace of one.
fn take_step(edit collector: Collector, edit model: Model, step: Step) {
  record = record_of(step, model)
  if model.allows(record) {
    apply(edit collector, record)
    model.apply(record)
  } else {
    expect apply(edit collector, record) fails _
  }
}

fn text_of(report: Report, capture: Capture, decimals: Decimals) -> Text {
  var sent: Text = ""
  last = lay_out(report, capture, decimals, piece => sent.add(piece))
  sent + last
}

fn compare(capture: Capture, model: Model, decimals: Decimals) {
  for report in expected.every_report(model) {
    expect expected.lines_of(text_of(report, capture, decimals))
      == expected.answer(model, report, "live", decimals)
  }
}

test "the reports agree with the model after each of any records" (steps: List<Step>) {
  var collector = Collector(), model = Model {}
  for step in opening + steps {
    take_step(edit collector, edit model, step)
    compare(capture_of(collector), model, all_decimals)
  }
}

test "the reports agree with the model on a long stream" {
  var rng = random.new(u64(each(0..40))), collector = Collector(), model = Model {}
  for step in opening { take_step(edit collector, edit model, step) }

  for count in 1..=1500 {
    take_step(edit collector, edit model, likely_step(edit rng, model))
    if count % 100 == 0 { compare(capture_of(collector), model, all_decimals) }
  }

  expect model.finished.count(one => one.waits.sum() > 0) > 20
  expect model.opens.count(open => open.status == "measured") > 5
}

// At each scale, some number of decimals makes halves common, and others make most times zero.
const scales = [1, 5, 500, 50_000]

test "the reports agree with the model with any decimals" {
  (records, model) = accepted_stream(seed: each(0..10), steps: 1000, scale: each(scales))
  capture = capture_after(records)
  for decimals in 0..=6 { compare(capture, model, decimals) }
}

// The tests below don't use the model's rounding. They only read what's printed.
fn cells(answer: Str) -> List<List<Text>> {
  answer.lines().map(line => line.replace("=", " ").words().map(word => "{word}"))
}

fn sum_of(times: [Text]) -> Int { times.sum(time => nanos_of(time)) }

fn rows_of(report: Report, capture: Capture, decimals: Decimals) -> List<List<Text>> {
  copy cells(text_of(report, capture, decimals))[1..]
}

test "printed times add up with any decimals, within an answer and between answers" {
  (records, _) = accepted_stream(seed: each(0..10), steps: 1000, scale: each(scales))
  capture = capture_after(records)
  for decimals in 0..=6 {
    for report in [Report.worst, Report.worst_foreground_reads] {
      for row in rows_of(report, capture, decimals) {
        expect sum_of(row[3..5]) == nanos_of(row[5])
        expect row[6..].chunks(2).map(pair => nanos_of(pair[1])).sum() == nanos_of(row[3])
      }
    }

    delays = rows_of(:delays, capture, decimals)
    for row in rows_of(:totals, capture, decimals) {
      expect sum_of(row[3..5]) == nanos_of(row[5]) and nanos_of(row[6]) <= nanos_of(row[3])
      own = delays.filter(delay => delay[..2] == row[..2])
      expect own.sum(delay => nanos_of(delay[3])) == nanos_of(row[3])
    }

    summary = rows_of(:summary, capture, decimals)
    expect rows_of(:blame, capture, decimals).sum(row => nanos_of(row[1]))
      == nanos_of(summary[summary.size - 1][1])

    for row in rows_of(:opens, capture, decimals).filter(row => row[2] == "measured") {
      expect sum_of(row[5..8]) == nanos_of(row[4])
      number = row[0].to_int() else panic("{row[0]} isn't a number")
      parts = rows_of(:open(number), capture, decimals)
      for at, state in ["waiting", "service", "other"] {
        own = parts.filter(part => part[0] == state)
        expect own.sum(part => nanos_of(part[2])) == nanos_of(row[5 + at])
      }
    }
  }
}

fn expect_only_times_rounded(exact: Str, rounded: Str, decimals: Decimals) {
  expect cells(rounded).map(row => row.size) == cells(exact).map(row => row.size)
  shown = cells(rounded).flat_map(row => row)
  for at, cell in cells(exact).flat_map(row => row) {
    if cell.cut('.').1?.size == 6 {
      (whole, _) = shown[at].cut('.')
      expect shown[at].size == whole.size + (if decimals == 0 { 0 } else { 1 + decimals })
      expect (nanos_of(shown[at]) - nanos_of(cell)).abs() < 10.pow(6 - decimals)
    } else {
      expect shown[at] == cell
    }
  }
}

test "fewer decimals change only the times, and each by less than a unit" {
  (records, model) = accepted_stream(seed: each(0..10), steps: 1000, scale: each(scales))
  capture = capture_after(records)
  for decimals in 0..=6 {
    for report in expected.every_report(model) {
      exact = text_of(report, capture, all_decimals)
      expect_only_times_rounded(exact, text_of(report, capture, decimals), decimals)
    }
  }
}

test "marks change no other report than ticks in their place would" {
  (records, model) = accepted_stream(seed: each(0..10), steps: 1000)
  with_marks = capture_after(records)
  with_ticks = capture_after(records.map(record => match record {
    :event(time, :begin_open(_, _) | :stop_open(_)) => Record.event(time, :tick)
    else => record
  }))

  for report in expected.every_report(model) {
    is_same = text_of(report, with_marks, all_decimals) == text_of(report, with_ticks, all_decimals)
    shows_opens = report is :opens or (report is :open(number) and 1 <= number <= model.opens.size)
    expect is_same == not shows_opens
  }
}
