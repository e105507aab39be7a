// The tests in scenes/ run the real server on a simulated network, disk and clock.
import server/scenarios

pub const token = "the-coordinators-token"

pub fn with_server(scene: fn()) {
  scenarios.run(main, settings: ["COORDINATOR_TOKEN={token}"], scene)
}
