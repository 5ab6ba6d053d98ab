// The timing of F's pause at a lit post, which the player has to see before it cuts.
//
// 1. `watch_map` keeps track of whether they've had time to see the position on the screen.
// 2. F calls `App.wait_for_mail` with that answer. It stops at a lit post that they haven't seen.
// 3. `end_once_seen` calls it again when they have, unless a key has called the wait off.
import bytes
import extra/term_ui as ui
import ./app { App }

// It outlasts a roll, and is still quicker than presses of Space.
pub const time_to_see = 120ms

// What the player has had of the position that the game is in.
pub type Sight =
  | hidden    // Another page is open, or the window is too small for the map.
  | glimpsed  // It's on the screen, but they haven't had time to see it.
  | seen

// The name of the position that was last drawn, and whether it has been there for `time_to_see`.
type Look { position: Text = "", is_long_enough: Bool = false }

// Call this on every pass of the view, since it runs timers and keeps state. A position is seen
// once it has been on the screen for `time_to_see` at a stretch, and until another is drawn.
pub fn watch_map(app: App, is_map_shown: Bool) -> Sight {
  position = position_name(app)
  var is_seen = false
  ui.with_state("sight", "", Look {}, decode_look, encode_look, (edit look) => {
    look.run_timers(position, is_map_shown)
    is_seen = look.position == position and look.is_long_enough
  })

  if not is_map_shown { :hidden } else if is_seen { :seen } else { :glimpsed }
}

pub fn end_once_seen(edit app: App, sight: Sight) {
  // The view makes several passes for each event, and may change the state only in a handler. A
  // timer of 0 ms is a handler that adds nothing to the pause.
  if app.is_waiting_for_mail and sight is :seen and ui.after("go on", 0ms) {
    app.wait_for_mail(is_seen: true)
  }
}

// No two positions have the same name.
fn position_name(app: App) -> Text { "{app.level_index} {app.game.past.map(turn => turn.move)}" }

fn Look.run_timers(edit self, position: Str, is_map_shown: Bool) {
  if @position == position and @is_long_enough { return }
  if @position == position and is_map_shown {
    if ui.after("look", time_to_see) { @is_long_enough = true }
    return
  }

  // A look that's cut short counts for nothing.
  if not @is_long_enough { self = Look {} }

  // A timer counts from when the keys arrived, which can be long before their frame is drawn. But
  // it can't fall due until that frame has been, so a short one tells when to start counting.
  if is_map_shown and ui.every("frame of {position}", 1ms) { self = Look { position } }
}

// The library keeps a Look as bytes between passes. Declaring `Look is Bytes` would do for these
// two, but stet would then treat it as data on a disk, whose layout every release has to record.
fn encode_look(look: Look, edit encoded: List<u8>) {
  bytes.encode_to<(Text, Bool)>((look.position, look.is_long_enough), edit encoded)
}

fn decode_look(encoded: [u8]) -> Look? {
  (position, is_long_enough) = try bytes.try_decode<(Text, Bool)>(encoded)
  Look { position, is_long_enough }
}
