// Times a hint in the built program, PROGRAM, on a level that's nearly too large to check.
import io
import settings
import ./player { Player }

// It has 197,594 positions, and was the slowest to search of some 1,000 random levels that are ok.
const thicket: [u8] = embed "thicket.txt"

const hint_time = 500ms

fn main() {
  program = settings.program("PROGRAM") else panic("PROGRAM isn't set")
  io.save("thicket.txt", thicket)
  var player = Player.start("{program} thicket.txt", 120, 60), quickest = forever
  player.wait_for("Any key")
  player.press(" ")

  // The first turn's hint visits every position. Other tests may be running beside this one, so the
  // quickest of several is the one that counts.
  for _ in 0..10 {
    player.wait_for("the mail arrives.")
    start = Clock.monotonic()
    player.press("h")
    player.wait_for("Hint: wait.")
    quickest = min(quickest, Clock.monotonic() - start)
    player.press("r")
  }

  player.press("..d..........")
  player.wait_for("Delivered!")
  player.quit()
  if quickest > hint_time { panic("a hint took {quickest}") }
}
