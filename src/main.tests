// Runs the real server on a simulated network, disk and clock. The scenes that do so are in
// src/scenes, a file for each subject, and what they share is in src/scenes/helpers.
import server/scenarios { kill, start, stored_rows }
import ./scenes/helpers/clients { admin_settings }

pub fn with_server(scene: fn()) { scenarios.run(main, settings: admin_settings, scene) }

// Starts the server on this data folder, with Sam as a new admin.
pub fn with_saved_data(folder: [(Str, [u8])], scene: fn()) {
  paths = folder.map(((name, _)) => "data/{name}")
  files = List.filled_by(paths.size, i => (paths[i][..], folder[i].1))
  settings = ["ADMIN_NAME=sam", "ADMIN_PASSWORD=sam password"]
  scenarios.run(main, settings: settings, files: files, scene)
}

pub fn restart() {
  kill()
  start([])
}

pub fn has_checkpoint() -> Bool { stored_rows().any(row => row.value.contains("life_used")) }
