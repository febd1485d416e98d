// Scenes run the real main on a simulated network, disk and clock.
import server/scenarios
import ./helpers { signed_in }  // so that stet eval has it

// Starts the server and runs a scene.
pub fn play(scene: fn()) { play_on([], scene) }

// The data folder starts with these files.
pub fn play_on(folder: [(Str, [u8])], scene: fn()) {
  paths = folder.map(((name, _)) => "data/{name}")
  files = List.filled_by(folder.size, i => (paths[i][..], folder[i].1[..]))
  settings: [Str] = [
    "ADMIN_EMAIL=admin@example.com",
    "ADMIN_PASSWORD=a-password",
    "SMTP={scenarios.mail_relay_address("smtp")}",
    "MAIL_FROM=app@example.com",
    "SITE_URL=https://app.example",
  ]

  scenarios.run(main, settings: settings, files: files, scene)
}
