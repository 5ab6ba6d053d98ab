// Presses keys while the built program, PROGRAM, is checking a route, and sees that they're played.
import tasks
import ./player { Player }

const slow: [u8] = embed "slow.txt"

fn main() {
  // The check takes seconds, and nothing is drawn until it's over.
  var player = Player.on_route(slow.utf8_lossy().repeat(20))
  _ = tasks.sleep(200ms)

  // The first Space leaves the rules, and the others spend two of the 13 turns.
  player.press("   ")
  player.wait_for("1/20  Slow", patience: 60s)
  player.wait_for("mail in 11 turns")
  player.quit()
}
