import server/scenarios

// Runs the real main on a simulated network and clock. The tests that use this are in scenes/.
pub fn with_server(scenario: fn()) {
  scenarios.run(main, settings: ["--listen", "127.0.0.1:8090"], scenario)
}
