// Checks an engineer who closes their sending side before they read, which a scene can't do.
import net
import settings
import ./harness { check_line, connect, read_until, upload, with_server }
import ./traces { with_activities }

// Both lines ask the same, one with a carriage return and one with extra spaces.
fn check_both_are_answered(port: net.Port) {
  var trace = with_activities(1)
  trace.use(0)
  id = upload(port, trace)
  check_line(port, "blame {id}", "idle 0.001000 100.0%")
  engineer = connect(port)
  engineer.add("blame {id}\n")
  answer = read_until(engineer, "\n\n")

  engineer.add("blame {id}\r\n  blame   {id}  \n")
  Net.shutdown(engineer)
  var received = List<u8>()
  while engineer.next() is some(bytes) { received.extend(bytes) }

  if received != answer.repeat(2).bytes { panic("the engineer got: {received.utf8_lossy()}") }
}

fn main() {
  port = settings.port("PORT") else panic("PORT isn't set")
  with_server(port, [], () => check_both_are_answered(port))
}
