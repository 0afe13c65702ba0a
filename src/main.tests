// Scenes run the real main on a simulated network, disk and clock.
import server/scenarios
import ../share/olives { one_olive }
import ./helpers/accounts { joined }  // so that stet eval has it

// Starts the server on an empty disk, with a manager and a mail relay, and runs a scene.
pub fn play(scene: fn()) { play_on([], scene) }

// `files` are what the disk starts with.
pub fn play_on(files: [(Str, [u8])], scene: fn()) {
  scenarios.run(main, settings: usual_settings(), files: files, scene)
}

fn usual_settings() -> List<Text> {
  [
    "ADMIN_EMAIL=manager@example.com",
    "ADMIN_PASSWORD=a-password",
    "SMTP={scenarios.mail_relay_address("smtp")}",
    "MAIL_FROM=app@example.com",
    "SITE_URL=https://app.example",
  ]
}

// Here the jar always gives its first ticket, so olives come out in the order that people were
// invited.
pub fn play_in_known_order(scene: fn()) {
  scenarios.run(main_with_first_tickets, settings: usual_settings(), scene)
}

fn main_with_first_tickets() -> u8 {
  with Random = FirstTicket {} { main() }
}

type FirstTicket {}

FirstTicket is Random {
  forward bytes

  fn below(self, n: Int) -> Int {
    if n % one_olive == 0 { 0 } else { Random.below(n) }
  }
}
