// What the model says that engineers should read. It works each answer out afresh from the finished
// requests, and puts one space between columns.
import ./model { Model, ModelOpen, Outcome, max_culprits }
import ./reports { Report }

const states = ["waiting", "service", "other"]

data Row { culprit: Text, time: Int, rounded: Int }

// Returns the lines of one of the server's answers, in the same form.
pub fn lines_of(answer: Str) -> List<Text> {
  answer.trim().lines().map(line => line.words().list().join(" "))
}

// Returns every report on the capture, including an open too low and one too high.
pub fn every_report(model: Model) -> List<Report> {
  var all: List<Report> = [
    :summary,
    :blame,
    :delays,
    :totals,
    :worst_foreground_reads,
    :worst,
    :depths,
    :opens,
  ]
  for number in 0..=model.opens.size + 1 { all.push(:open(number)) }

  all
}

pub fn answer(model: Model, report: Report, status: Str, places: Int) -> List<Text> {
  match report {
    :summary => summary(model, "pixel", status, places)
    :blame => blame(model, places)
    :delays => delays(model, places)
    :totals => totals(model, places)
    :worst_foreground_reads => worst(model, foreground_reads(model), places)
    :worst => worst(model, model.finished, places)
    :depths => depths(model)
    :opens => opens(model, places)
    :open(number) => open(model, number, places)
  }
}

fn summary(model: Model, phone: Str, status: Str, places: Int) -> List<Text> {
  reads = foreground_reads(model)
  [
    "phone {phone}",
    "status {status}",
    "events {model.events}",
    "observed_ms {ms(model.observed, places)}",
    "requests {model.requests.size}",
    "measured {model.finished.size}",
    "excluded {model.excluded}",
    "unfinished {model.unfinished()}",
    "losses {model.losses.size}",
    "events_lost {model.losses.sum()}",
    "stray_completions {model.stray_completions}",
    "foreground_reads {reads.size}",
    "foreground_read_wait_ms {ms(total_wait(reads), places)}",
  ]
}

fn blame(model: Model, places: Int) -> List<Text> {
  ["waited_for wait_ms share"] + shares(model, foreground_reads(model), places)
}

fn delays(model: Model, places: Int) -> List<Text> {
  var lines: List<Text> = ["activity operation waited_for wait_ms share"]
  for group in groups(model) {
    for share in shares(model, group, places) { lines.push("{owner(model, group[0])} {share}") }
  }

  lines
}

fn totals(model: Model, places: Int) -> List<Text> {
  var lines: List<Text> = [
    "activity operation requests wait_ms service_ms total_ms longest_wait_ms",
  ]
  for group in groups(model) {
    longest = group.map(one => one.waits.sum()).max() else panic("no group is empty")
    lines.push("{owner(model, group[0])} {group.size} {times(group, places)} {ms(longest, places)}")
  }

  lines
}

fn worst(model: Model, among: [Outcome], places: Int) -> List<Text> {
  var lines: List<Text> = ["activity operation queued_at_ms wait_ms service_ms total_ms waited_for"]
  sorted = among.filter(one => one.waits.sum() > 0).sorted_by(one => -one.waits.sum())
  for one in sorted.first_items(20) {
    waits = waited_for(model, [one], places).map(row => "{row.culprit}={ms(row.rounded, places)}")
    queued_at = ms(one.queued_at, places)
    lines.push("{owner(model, one)} {queued_at} {times([one], places)} {waits.join(" ")}")
  }

  lines
}

fn depths(model: Model) -> List<Text> {
  var lines: List<Text> = ["queue waiting peak mean on_device peak mean"]
  for queue in model.histories.keys().sorted() {
    history = model.histories[queue]
    var line = "{queue}"
    for (level, peak, mean) in [model.depth(history.waiting), model.depth(history.on_device)] {
      line.add(" {level} {peak} {mean.map(hundredths => decimal(hundredths, 2)) else "-"}")
    }

    lines.push(line)
  }

  lines
}

fn opens(model: Model, places: Int) -> List<Text> {
  var measured = List<(Int, Int, Text)>(), others = List<Text>()
  for index, one in model.opens {
    start = "{index + 1} {model.culprits[one.began_with]} {one.status} {ms(one.began_at, places)}"
    if one.status == "measured" {
      parts = states.map(state => ms(rounded_time_in(one, state, places), places)).join(" ")
      culprit = most_waited_for(model, one)
      measured.push((-length(one), index, "{start} {ms(length(one), places)} {parts} {culprit}"))
    } else {
      others.push("{start} - - - - -")
    }
  }

  ["open activity status began_at_ms total_ms waiting_ms service_ms other_ms most_waited_for"]
    + measured.sorted().map(((_, _, line)) => line)
    + others
}

fn most_waited_for(model: Model, one: ModelOpen) -> Text {
  own = model.own_activities(one.began_with)
  var times = List.filled(max_culprits, 0)
  for stretch in one.stretches {
    if stretch.state == "waiting" or (stretch.state == "service" and not own.has(stretch.culprit)) {
      times[stretch.culprit] += stretch.time
    }
  }

  longest_first(model, times, times.sum(), 6).first()?.culprit else "-"
}

fn open(model: Model, number: Int, places: Int) -> List<Text> {
  if number < 1 or number > model.opens.size { return ["error: no such open"] }
  one = model.opens[number - 1]
  if one.status != "measured" { return ["error: the open is {one.status}"] }

  var lines: List<Text> = ["state on_device time_ms share"]
  for state in states {
    rows = if state == "other" {
      [
        Row {
          culprit: "-",
          time: time_in(one, state),
          rounded: rounded_time_in(one, state, places),
        },
      ]
    } else {
      on_device(model, one, state, places)
    }

    for row in rows {
      if row.time == 0 { continue }
      tenths = row.time.mul_div(1000, length(one), :half_even) else panic("it took some time")
      lines.push("{state} {row.culprit} {ms(row.rounded, places)} {decimal(tenths, 1)}%")
    }
  }

  lines
}

fn length(one: ModelOpen) -> Int { one.stopped_at - one.began_at }

fn time_in(one: ModelOpen, state: Str) -> Int {
  one.stretches.filter(stretch => stretch.state == state).sum(stretch => stretch.time)
}

fn rounded_time_in(one: ModelOpen, state: Str, places: Int) -> Int {
  rounded = fitted(states.map(name => time_in(one, name)), round(length(one), places), places)
  rounded[states.find(state) else panic("{state} isn't a state")]
}

fn on_device(model: Model, one: ModelOpen, state: Str, places: Int) -> List<Row> {
  var times = List.filled(max_culprits, 0)
  for stretch in one.stretches {
    if stretch.state == state { times[stretch.culprit] += stretch.time }
  }

  longest_first(model, times, rounded_time_in(one, state, places), places)
}

fn foreground_reads(model: Model) -> List<Outcome> {
  model.finished.filter(one => owner(model, one).starts_with("fg:") and one.operation is :read)
}

fn owner(model: Model, one: Outcome) -> Text {
  "{model.culprits[one.activity]} {one.operation.name}"
}

fn total_wait(group: [Outcome]) -> Int { group.sum(one => one.waits.sum()) }

fn times(group: [Outcome], places: Int) -> Text {
  service = group.sum(one => one.service)
  duration = group.sum(one => one.finished_at - one.queued_at)
  wait = round(total_wait(group), places)
  var total = round(duration, places)
  error = total - wait - service
  if error.abs() >= unit(places) { total -= error }
  "{ms(wait, places)} {ms(total - wait, places)} {ms(total, places)}"
}

// Each activity's reads and its writes, with the longest total wait first.
fn groups(model: Model) -> List<List<Outcome>> {
  by_owner = model.finished.group_by(one => owner(model, one))
  by_owner.values().sorted_by(group => -total_wait(group))
}

fn waited_for(model: Model, group: [Outcome], places: Int) -> List<Row> {
  waits = List.filled_by(max_culprits, at => group.sum(one => one.waits[at]))
  longest_first(model, waits, round(total_wait(group), places), places)
}

fn longest_first(model: Model, times: [Int], whole: Int, places: Int) -> List<Row> {
  rounded = fitted(times, whole, places)
  var found = List<Row>()
  for at, time in times {
    if time != 0 {
      found.push(Row { culprit: model.culprits[at], time, rounded: rounded[at] })
    }
  }

  found.sorted_by(row => -row.time)
}

fn shares(model: Model, group: [Outcome], places: Int) -> List<Text> {
  waited_for(model, group, places).map(row => {
    tenths = row.time.mul_div(1000, total_wait(group), :half_even) else panic("someone waited")
    "{row.culprit} {ms(row.rounded, places)} {decimal(tenths, 1)}%"
  })
}

// Rounds every part down, and gives the units that are left to the largest remainders. Among
// halves, those whose even digit is above come first.
fn fitted(parts: [Int], whole: Int, places: Int) -> List<Int> {
  size = unit(places)
  var rounded = parts.map(part => part - part % size)
  order = List
    .filled_by(parts.size, at => at)
    .sorted_by(at => (-(parts[at] % size), round(parts[at], places) < parts[at]))
  for at in order[..(whole - rounded.sum()) / size] { rounded[at] += size }

  rounded
}

fn unit(places: Int) -> Int { 10.pow(6 - places) }

fn round(nanos: Int, places: Int) -> Int {
  size = unit(places)
  (units, rest) = (nanos / size, nanos % size)
  is_up = 2 * rest > size or (2 * rest == size and units % 2 == 1)
  size * (if is_up { units + 1 } else { units })
}

fn ms(nanos: Int, places: Int) -> Text { decimal(round(nanos, places) / unit(places), places) }

fn decimal(number: Int, places: Int) -> Text {
  if places == 0 { return "{number}" }
  digits = number.zero_pad(places + 1)
  "{digits[..digits.size - places]}.{digits[digits.size - places..]}"
}
