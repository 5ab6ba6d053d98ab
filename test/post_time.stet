// Times F's pause at a lit post in the built program, PROGRAM, when F comes with a slow hint.
import ./player { Player }

// Its first hint takes longer than the pause.
const slow: [u8] = embed "slow.txt"

const post_time = 120ms

fn main() {
  var player = Player.on_route(slow)
  player.leave_rules()
  times = player.time_tries(
    set_up: (edit trying) => {
      trying.wait_for("mail in 13 turns")
      trying.press("hf")
      trying.wait_for("mail in 10 turns")
    },
    timed: (edit trying) => trying.wait_for("The mail is here."),
  )

  player.quit()

  // On a busy machine this script may be late to read the lit post, so the longest pause is the one
  // that counts.
  if times.all(time => time < post_time) { panic("the post was lit for {times}") }
}
