// Plays every level of the built program, PROGRAM, on a terminal of its own, tries F, and quits.
import ./player { Player }

const winning_keys: List<Text> = [
  ".wd.",
  "wd.d..",
  "aa....d",
  "aaaes..s",
  "eassaaaaew.",
  "eda.a.s.",
  "edseaw..s..",
  "dd.a.a.",
  "aw.w..s",
  "edddw.w.dd..",
  "ed..saa.w..",
  "aewwwdew.d....",
]

fn main() {
  var player = Player.on_built_in()
  player.wait_for("Any key")
  for at, keys in winning_keys {
    player.press("\r")
    player.wait_for(" {at + 1}/{winning_keys.size} ")
    player.wait_for("mail in")
    player.press(keys)
    player.wait_for("Delivered!")
  }

  player.wait_for("last stop")

  // In level 10, F has to pause at a post and then go on by itself.
  player.press("lww\r")
  player.wait_for("mail in 11 turns")
  player.press("f")
  player.wait_for("the mail rides on")
  player.quit()
}
