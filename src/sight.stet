// Keeps track of whether the player has had time to see what's on the screen.
import bytes { encode_to, try_decode }
import extra/term_ui as ui

// It outlasts a roll, and is still quicker than presses of Space.
pub const time_to_see = 120ms

// The name of what was last drawn, and whether it has been there for `time_to_see`. It's a tuple
// because a record with a line for Bytes would count as saved data.
type Sight = (Text, Bool)

const nothing: Sight = ("", false)

// Whether the thing with this name has been on the screen for `time_to_see` at a stretch, and no
// other has been drawn since.
pub fn is_seen(name: Str, is_shown: Bool) -> Bool {
  var has_had_time = false
  ui.with_state("sight", "", nothing, try_decode<Sight>, encode_to<Sight>, (edit sight) => {
    follow(edit sight, name, is_shown)
    has_had_time = sight.0 == name and sight.1
  })

  has_had_time
}

fn follow(edit sight: Sight, name: Str, is_shown: Bool) {
  (drawn, has_had_time) = sight
  if drawn == name and has_had_time { return }
  if drawn == name and is_shown {
    if ui.after("look", time_to_see) { sight = (name, true) }
    return
  }

  // A look that's cut short counts for nothing.
  if not has_had_time { sight = nothing }

  // A timer counts from when the keys arrived, which can be long before their frame is drawn. But
  // it can't fall due until that frame has been, so a short one tells when to start counting.
  if is_shown and ui.every("frame of {name}", 1ms) { sight = (name, false) }
}
