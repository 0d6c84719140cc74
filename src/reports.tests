// Gives drawn records to a collector, and compares all that engineers can read with the model.
import random
import ./collector { Collector }
import ./drawn { Step, likely_step, opening, record_of }
import ./model { Model }
import ./model_reports as expected
import ./rounding { all_decimals }
import ./wire { Record }

fn apply(edit collector: Collector, record: Record) {
  match record {
    :declare(id, activity) => collector.declare(id, activity)
    :event(time, event) => collector.apply(time, event)
    :end => {}
  }
}

// The collector carries on after a refusal here, so the reports would show any trace of one.
fn take_step(edit collector: Collector, edit model: Model, step: Step) {
  record = record_of(step, model)
  if model.allows(record) {
    apply(edit collector, record)
    model.apply(record)
  } else {
    expect apply(edit collector, record) fails _
  }
}

fn printed(report: Report, capture: Capture) -> List<Text> {
  expected.lines_of(lay_out(report, capture, all_decimals))
}

fn compare(collector: Collector, model: Model) {
  capture = Capture { phone: "pixel", findings: Frozen.of(collector.findings()) }
  for report in Report.all {
    expect printed(report, capture) == match report {
      :summary => expected.summary(model, "pixel", "live")
      :blame => expected.blame(model)
      :delays => expected.delays(model)
      :totals => expected.totals(model)
      :worst_foreground_reads => expected.worst(model, expected.foreground_reads(model))
      :worst => expected.worst(model, model.finished)
      :depths => expected.depths(model)
      :opens => expected.opens(model)
    }
  }

  for number in 0..=model.opens.size + 1 {
    expect expected.lines_of(open_table(capture.findings.value, number, all_decimals))
      == expected.open(model, number)
  }
}

test "the reports agree with the model after each of any records" (steps: List<Step>) {
  var collector = Collector(), model = Model {}
  for step in opening + steps {
    take_step(edit collector, edit model, step)
    compare(collector, model)
  }
}

test "the reports agree with the model on a long stream" {
  var rng = random.new(u64(each(0..40))), collector = Collector(), model = Model {}
  for step in opening { take_step(edit collector, edit model, step) }

  for count in 1..=1500 {
    take_step(edit collector, edit model, likely_step(edit rng, model))
    if count % 100 == 0 { compare(collector, model) }
  }

  expect model.finished.count(one => one.waits.sum() > 0) > 20
  expect model.opens.count(open => open.status == "measured") > 5
}

test "marks change no other report than ticks in their place would" {
  var rng = random.new(u64(each(0..10))), marked = Collector(), ticked = Collector()
  var model = Model {}
  for at in 0..1000 {
    record = record_of(opening.get(at) else likely_step(edit rng, model), model)
    if not model.allows(record) { continue }
    model.apply(record)
    apply(edit marked, record)
    apply(edit ticked, match record {
      :event(time, :begin_open(_, _) | :stop_open(_)) => :event(time, :tick)
      else => record
    })
  }

  with_marks = Capture { phone: "pixel", findings: Frozen.of(marked.findings()) }
  with_ticks = Capture { phone: "pixel", findings: Frozen.of(ticked.findings()) }
  for report in Report.all {
    is_same = lay_out(report, with_marks, all_decimals) == lay_out(report, with_ticks, all_decimals)
    expect is_same == (report is not :opens)
  }
}
