// What the model says that engineers should read. It works each answer out afresh from the finished
// requests, and puts one space between columns.
import ./model { Model, ModelOpen, Outcome, max_culprits }

// Returns the lines of one of the server's answers, in the same form.
pub fn lines_of(answer: Str) -> List<Text> {
  answer.trim().lines().map(line => line.words().list().join(" "))
}

pub fn summary(model: Model, phone: Str, status: Str) -> List<Text> {
  reads = foreground_reads(model)
  [
    "phone {phone}",
    "status {status}",
    "events {model.events}",
    "observed_ms {ms(model.observed)}",
    "requests {model.requests.size}",
    "measured {model.finished.size}",
    "excluded {model.excluded}",
    "unfinished {model.open()}",
    "losses {model.losses.size}",
    "events_lost {model.losses.sum()}",
    "stray_completions {model.stray_completions}",
    "foreground_reads {reads.size}",
    "foreground_read_wait_ms {ms(total_wait(reads))}",
  ]
}

pub fn blame(model: Model) -> List<Text> {
  ["waited_for wait_ms share"] + shares(model, foreground_reads(model))
}

pub fn delays(model: Model) -> List<Text> {
  var lines: List<Text> = ["activity operation waited_for wait_ms share"]
  for group in groups(model) {
    for share in shares(model, group) { lines.push("{owner(model, group[0])} {share}") }
  }

  lines
}

pub fn totals(model: Model) -> List<Text> {
  var lines: List<Text> = [
    "activity operation requests wait_ms service_ms total_ms longest_wait_ms",
  ]
  for group in groups(model) {
    longest = group.map(one => one.waits.sum()).max() else panic("no group is empty")
    lines.push("{owner(model, group[0])} {group.size} {times(group)} {ms(longest)}")
  }

  lines
}

pub fn worst(model: Model, among: [Outcome]) -> List<Text> {
  var lines: List<Text> = ["activity operation queued_at_ms wait_ms service_ms total_ms waited_for"]
  sorted = among.filter(one => one.waits.sum() > 0).sorted_by(one => -one.waits.sum())
  for one in sorted.first_items(20) {
    waits = waited_for(model, [one]).map(((culprit, wait)) => "{culprit}={ms(wait)}")
    lines.push("{owner(model, one)} {ms(one.queued_at)} {times([one])} {waits.join(" ")}")
  }

  lines
}

pub fn depths(model: Model) -> List<Text> {
  var lines: List<Text> = ["queue waiting peak mean on_device peak mean"]
  for queue in model.histories.keys().sorted() {
    history = model.histories[queue]
    var line = "{queue}"
    for (level, peak, mean) in [model.depth(history.waiting), model.depth(history.on_device)] {
      line.add(" {level} {peak} {mean.map(hundredths => decimal(hundredths, 2)) else "-"}")
    }

    lines.push(line)
  }

  lines
}

pub fn opens(model: Model) -> List<Text> {
  var measured = List<(Int, Int, Text)>(), others = List<Text>()
  for index, one in model.opens {
    start = "{index + 1} {model.culprits[one.activity]} {one.status} {ms(one.began_at)}"
    if one.status == "measured" {
      parts = ["waiting", "service", "other"].map(state => ms(time_in(one, state))).join(" ")
      culprits = on_device(model, one, "waiting").map(((culprit, _)) => culprit) + ["-"]
      measured.push((-length(one), index, "{start} {ms(length(one))} {parts} {culprits[0]}"))
    } else {
      others.push("{start} - - - - -")
    }
  }

  ["open activity status began_at_ms total_ms waiting_ms service_ms other_ms most_waited_for"]
    + measured.sorted().map(((_, _, line)) => line)
    + others
}

pub fn open(model: Model, number: Int) -> List<Text> {
  if number < 1 or number > model.opens.size { return ["error: no such open"] }
  one = model.opens[number - 1]
  if one.status != "measured" { return ["error: the open is {one.status}"] }

  var lines: List<Text> = ["state on_device time_ms share"]
  for state in ["waiting", "service", "other"] {
    rows = if state == "other" {
      [("-", time_in(one, state))]
    } else {
      on_device(model, one, state)
    }

    for (culprit, time) in rows {
      if time == 0 { continue }
      tenths = time.mul_div(1000, length(one), :half_even) else panic("it took some time")
      lines.push("{state} {culprit} {ms(time)} {decimal(tenths, 1)}%")
    }
  }

  lines
}

fn length(one: ModelOpen) -> Int { one.stopped_at - one.began_at }

fn time_in(one: ModelOpen, state: Str) -> Int {
  one.stretches.filter(stretch => stretch.state == state).sum(stretch => stretch.time)
}

fn on_device(model: Model, one: ModelOpen, state: Str) -> List<(Text, Int)> {
  var times = List.filled(max_culprits, 0)
  for stretch in one.stretches {
    if stretch.state == state { times[stretch.culprit] += stretch.time }
  }

  longest_first(model, times)
}

pub fn foreground_reads(model: Model) -> List<Outcome> {
  model.finished.filter(one => owner(model, one).starts_with("fg:") and one.operation is :read)
}

fn owner(model: Model, one: Outcome) -> Text {
  "{model.culprits[one.activity]} {one.operation.name}"
}

fn total_wait(group: [Outcome]) -> Int { group.sum(one => one.waits.sum()) }

fn times(group: [Outcome]) -> Text {
  service = group.sum(one => one.service)
  duration = group.sum(one => one.finished_at - one.queued_at)
  "{ms(total_wait(group))} {ms(service)} {ms(duration)}"
}

// Each activity's reads and its writes, with the longest total wait first.
fn groups(model: Model) -> List<List<Outcome>> {
  by_owner = model.finished.group_by(one => owner(model, one))
  by_owner.values().sorted_by(group => -total_wait(group))
}

fn waited_for(model: Model, group: [Outcome]) -> List<(Text, Int)> {
  longest_first(model, List.filled_by(max_culprits, at => group.sum(one => one.waits[at])))
}

fn longest_first(model: Model, waits: [Int]) -> List<(Text, Int)> {
  var found = List<(Text, Int)>()
  for culprit, wait in waits {
    if wait != 0 { found.push((model.culprits[culprit], wait)) }
  }

  found.sorted_by(((_, wait)) => -wait)
}

fn shares(model: Model, group: [Outcome]) -> List<Text> {
  waited_for(model, group).map(((culprit, wait)) => {
    tenths = wait.mul_div(1000, total_wait(group), :half_even) else panic("someone waited")
    "{culprit} {ms(wait)} {decimal(tenths, 1)}%"
  })
}

fn ms(nanos: Int) -> Text { decimal(nanos, 6) }

fn decimal(number: Int, places: Int) -> Text {
  digits = number.zero_pad(places + 1)
  "{digits[..digits.size - places]}.{digits[digits.size - places..]}"
}
