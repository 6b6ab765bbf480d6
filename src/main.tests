// Starts the real server on a simulated network, disk and clock, for the tests in src/scenes/.
import server/scenarios

pub fn with_server(scenario: fn()) { scenarios.run(main, scenario) }

// The server starts on a copy of the store's files, from a folder that a test has embedded.
pub fn with_server_on(folder: [(Str, [u8])], scenario: fn()) {
  saved = folder.filter(((name, _)) => name.starts_with("state."))
  paths = saved.map(((name, _)) => "data/{name}")
  scenarios.run(main, files: List.filled_by(saved.size, i => (paths[i][..], saved[i].1)), scenario)
}
