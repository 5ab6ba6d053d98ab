// Times F's pause at a lit post in the built program, PROGRAM, when F comes with a slow hint.
import io
import settings
import ./player { Player }

// Its first hint takes longer than the pause.
const slow: [u8] = embed "slow.txt"

const post_time = 120ms

fn main() {
  program = settings.program("PROGRAM") else panic("PROGRAM isn't set")
  io.save("slow.txt", slow)
  var player = Player.start("{program} slow.txt", 120, 60), longest = 0ms
  player.wait_for("Any key")
  player.press(" ")

  // On a busy machine this script may be late to read the lit post, so the longest of several
  // pauses is the one that counts.
  for _ in 0..10 {
    player.wait_for("mail in 13 turns")
    player.press("hf")
    player.wait_for("mail in 10 turns")
    start = Clock.monotonic()
    player.wait_for("The mail is here.")
    longest = max(longest, Clock.monotonic() - start)
    player.press("r")
  }

  player.quit()
  if longest < post_time { panic("the post was lit for {longest}") }
}
