// Checks phones that trickle for over a minute on a server that's short of memory. What they've
// sent always stops in the middle of a record.
//
//     PROGRAM=$PWD/tmp/main PORT=9000 stet run slow/trickle.stet
import net
import settings
import tasks
import /test/harness { connect_phones, read_until, upload, with_memory }
import /test/traces { full_share, wide_opens }

fn check_trickle(port: net.Port) {
  for _ in 0..9 { _ = upload(port, wide_opens(600)) }

  phones = connect_phones(port, 26)

  // A tick takes 10 bytes.
  var trace = full_share()
  first = trace.bytes.size + 4
  for _ in 0..9 { trace.event("T", []) }

  trace.add("E")
  for phone in phones { phone.add(trace.bytes[..first]) }

  for bytes in trace.bytes[first..].chunks(10) {
    _ = tasks.sleep(10s)

    // Its last line says if it was cut off.
    for phone in phones {
      phone.add(bytes) catch _ {}
    }
  }

  for phone in phones {
    reply = read_until(phone, "\n")
    if reply != "ok {trace.records} records\n" { panic("a phone was told: {reply}") }
  }
}

fn main() {
  port = settings.port("PORT") else panic("PORT isn't set")
  with_memory(port, "256M", () => check_trickle(port))
}
