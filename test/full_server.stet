// Checks what phones and engineers still get from a server that has no room left.
part of run

const no_room = "error: no room for another capture\n"

// Connects phones, which stay quiet, until one is told that there's no room.
fn all_phones(port: net.Port) -> List<net.Conn> {
  var phones = List<net.Conn>()
  loop {
    phone = net.connect("127.0.0.1", port)
    if not is_let_in(phone) { return phones }
    phones.push(phone)
  }
}

fn is_let_in(phone: net.Conn) -> Bool {
  phone.add("capture pixel\n")
  reply = read_until(phone, "\n")
  if reply != no_room and not reply.starts_with("capture ") { panic("a phone was told: {reply}") }
  reply != no_room
}

fn check_ends_well(phone: net.Conn, records: Int) {
  phone.add([1, 'E'])
  reply = read_until(phone, "\n")
  if reply != "ok {records} records\n" { panic("a phone was told: {reply}") }
}

fn check_two_engineers(port: net.Port) {
  engineers = [net.connect("127.0.0.1", port), net.connect("127.0.0.1", port)]
  for (request, heading) in [("captures", "capture "), ("summary 1", "phone ")] {
    for engineer in engineers {
      engineer.add("{request}\n")
      answer = read_until(engineer, "\n\n")
      if not answer.starts_with(heading) { panic("an engineer was told: {answer}") }
    }
  }
}

fn check_quiet_phones(port: net.Port) {
  phones = all_phones(port)
  check_two_engineers(port)
  for phone in phones { check_ends_well(phone, 1) }
}

// Three times as many phones as fit arrive at once, and those that are turned away stay and keep
// sending. Once they've all gone, the next crowd has the same room.
fn check_crowds(port: net.Port) {
  for _ in 0..5 {
    phones = List.filled_by(48, _ => net.connect("127.0.0.1", port))
    let_in = tasks.map(phones, phone => is_let_in(phone))
    if let_in.count(is_in => is_in) != 16 { panic("these phones were let in: {let_in}") }

    var tick = Trace {}
    tick.event("T", [])
    for _ in 0..3 {
      for phone in phones { phone.add(tick.bytes) }

      check_two_engineers(port)
    }

    for at, phone in phones {
      if let_in[at] { check_ends_well(phone, 4) }
    }
  }
}

fn check_full_servers(port: net.Port) {
  with_memory(port, "128M", () => timed("quiet phones", () => check_quiet_phones(port)))
  with_memory(port, "1G", () => timed("quiet phones", () => check_quiet_phones(port)))
  with_memory(port, "128M", () => timed("crowds", () => check_crowds(port)))
}
