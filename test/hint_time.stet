// Times a hint in the built program, PROGRAM, on a level that's nearly too large to check.
import ./player { Player }

// It has 197,594 positions, and was the slowest to search of some 1,000 random levels that are ok.
const thicket: [u8] = embed "thicket.txt"

const hint_time = 500ms

fn main() {
  var player = Player.on_route(thicket)
  player.leave_rules()

  // The first turn's hint visits every position.
  times = player.time_tries(
    set_up: (edit trying) => trying.wait_for("the mail arrives."),
    timed: (edit trying) => {
      trying.press("h")
      trying.wait_for("Hint: wait.")
    },
  )

  player.press("..d..........")
  player.wait_for("Delivered!")
  player.quit()

  // Other tests may be running beside this one, so the quickest hint is the one that counts.
  if times.all(time => time > hint_time) { panic("the hints took {times}") }
}
