// Compares all that the server answers with the model, on drawn records.
import sim
import tasks
import server/scenarios { wait, write_bytes }
import /src/drawn { accepted_stream }
import /src/encoding { encode }
import /src/main { with_server }
import /src/model { Model }
import /src/model_reports as expected
import /src/reports { Report }
import ./helpers { ask, bytes_of, send }

fn request_for(report: Report, id: Int) -> Text {
  match report {
    :summary => "summary {id}"
    :blame => "blame {id}"
    :delays => "delays {id}"
    :totals => "totals {id}"
    :worst_foreground_reads => "worst {id}"
    :worst => "worst {id} all"
    :depths => "depths {id}"
    :opens => "opens {id}"
    :open(number) => "open {id} {number}"
  }
}

fn expect_reports(id: Int, model: Model, status: Str, decimals: Int? = none) {
  for report in expected.every_report(model) {
    var request = request_for(report, id)
    if decimals is some(digit) and report is not :depths { request.add(" decimals {digit}") }
    expect ask(request) == expected.answer(model, report, status, decimals else 6)
  }
}

test "every request takes any decimals, which leave no trace in later answers" with scenarios {
  (records, model) = accepted_stream(seed: each(1..=3), steps: 600)
  with_server(() => {
    _ = send("a", concat(["capture pixel\n", encode(records), encode([:end])]))
    for decimals in 0..=6 { expect_reports(1, model, "ended", decimals) }

    expect_reports(1, model, "ended")
  })
}

test "phones that stream different records at once each get the model's reports" with scenarios {
  captures = [1, 2, 3].map(seed => accepted_stream(seed, steps: 600))

  // They have the same name. One ends, one is refused and one stays live.
  endings: List<List<u8>> = [encode([:end]), bytes_of(["0: T"]), []]
  statuses = ["ended", "refused record {captures[1].0.size + 1}: time went back", "live"]
  with_server(() => {
    for i in 0..3 {
      expect send("phone-{i}", "capture pixel\n") == "capture {i + 1}\n"
    }

    // The server yields every few records, and the simulation may resume it this late each time.
    sim.set_max_delay(1ms)
    simulate(only: [], () => {
      _ = tasks.map_index(3, i => {
        stream = encode(captures[i].0) + endings[i]
        for bytes in stream.chunks(1000) { _ = write_bytes("phone-{i}", bytes, 10ms) }
      })
    })

    wait(2s)
    for i, (_, model) in captures { expect_reports(i + 1, model, statuses[i]) }
  })
}
