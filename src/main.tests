// A scene runs the real main on a simulated network and clock. Those on starting and stopping the
// server are here, and scenes/ has a file for each other subject.
import server/scenarios { checkpoint, send_sigterm }
import ./scenes/helpers { receive, seat }

pub fn with_server(scenario: fn()) {
  scenarios.run(main, settings: ["--listen", "127.0.0.1:8090"], scenario)
}

pub fn with_turn_time(time: Str, scenario: fn()) {
  scenarios.run(main, settings: ["--listen", "127.0.0.1:8090", "--turn-time", time], scenario)
}

pub fn with_ten_second_turns(scenario: fn()) { with_turn_time("10s", scenario) }

test "a shutdown tells the players, and doesn't wait for them" with scenarios {
  with_server(() => {
    seat(["ann"])
    since = checkpoint()
    send_sigterm()
    expect since.exit_codes() == [0]
    expect checkpoint().at - since.at < 1000
    expect receive("ann") == "! The server is shutting down.\n"
  })
}

test "a turn time of under a second is refused" with scenarios {
  scenarios.run(main, autostart: false, () => {
    outcome = scenarios.run_command("--listen 127.0.0.1:8090 --turn-time 999ms")
    expect outcome.exit_code == 2 and outcome.stderr.contains("has to be at least 1s")
  })
}
