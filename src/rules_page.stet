// The page of rules, which the program opens on.
import extra/term_ui as ui
import ./art { bright, good, muted }
import ./widgets { key_line }

const rules: List<(Text, Text)> = [
  (
    "Wind",
    "Weeds are too prickly to push. After each of your turns, the wind rolls every "
      + "loose one a cell. The forecast never changes, and arrows on "
      + "the sand show what will roll if you wait.",
  ),
  (
    "Clumps",
    "Weeds that touch side by side hook into a clump, which moves only if all of it "
      + "can. It's gone once all of it is over the edge.",
  ),
  (
    "Breaks",
    "In a gust (⇒!) no hook holds. A post keeps the line of weeds that blows into "
      + "it, and lets the rest tear away.",
  ),
  (
    "You",
    "Step with the arrows or WASD. Space waits a turn, and F waits for "
      + "the mail. Weeds stop against you, walls, shut gates and panels.",
  ),
  (
    "Hands",
    "Walk into a gate to open it, or a panel to lift it. E and then a direction "
      + "shuts a gate or sets a panel down. Each takes a turn.",
  ),
]

pub fn show() {
  ui.column(height: :fill, gap: 1, padding: (2, 1), () => {
    ui.label("TUMBLEWEED DELIVERY", style: bright)
    ui.text(
      "You keep a desert post office, and its only door is buried in tumbleweeds. The "
        + "doorway has to be clear when the mail arrives, after the last wind."
    )
    for (topic, rule) in rules {
      ui.row(() => {
        ui.label(topic, style: good, width: :fixed(8))
        ui.text(rule, style: muted, width: :fill)
      })
    }
  })

  key_line([("Any key", "play"), ("Q", "quit")])
}
