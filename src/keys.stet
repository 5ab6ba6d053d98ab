// What each key does.
import extra/term_ui as ui
import extra/tui { Event, Key }
import ./app { App }
import ./grid { Direction }
import ./pause { Sight }

table direction_of(key: Key) -> Direction? {
  :up or :char('w')    => :north
  :right or :char('d') => :east
  :down or :char('s')  => :south
  :left or :char('a')  => :west
  else                 => none
}

// Returns none for a key with a modifier, which leaves Ctrl-C, Ctrl-L and Ctrl-Z to the library.
fn key_of(event: Event) -> Key? {
  match event {
    :key(:char(letter), :plain) => :char(letter.lower_ascii())
    :key(key, :plain) => key
    :key(:char('h'), :ctrl) => :backspace  // as some terminals send it
    else => none
  }
}

pub fn listen(edit app: App, sight: Sight) {
  ui.intercept_keys(event => {
    key = key_of(event) else return false
    press(edit app, key, sight)
    true
  })
}

fn press(edit app: App, key: Key, sight: Sight) {
  // Going to the list or the rules, and whatever is pressed there, costs no unfinished try. The one
  // way to leave it is to open another level that has been chosen.
  spec before = old app
  claim if before.game.outcome() is none
      and (key is :char('l' | '?') or before.mode is :choosing(_) | :reading_rules) {
    if app.level_index == before.level_index {
      identical(app.game, before.game)
    } else {
      before.mode == :choosing(app.level_index)
    }
  }

  if key == :char('q') { return ui.quit() }
  match app.mode {
    // The game waits while the player can't see it, but they can still leave for another page.
    :playing | :reaching if sight is :hidden and key is not :char('l' | '?') => {}
    :playing => press_in_play(edit app, key, sight)
    :reading_rules => app.switch_to(:playing)
    :choosing(index) => press_in_list(edit app, key, index)
    :reaching => if direction_of(key) is some(toward) {
      app.play(:reach(toward))
    } else {
      app.switch_to(:playing)
    }
  }
}

fn press_in_play(edit app: App, key: Key, sight: Sight) {
  if direction_of(key) is some(toward) { return app.walk(toward) }
  match key {
    :char(' ' | '.') => app.play(:wait)
    :char('f') => app.wait_for_mail(is_seen: sight is :seen)
    :char('e') if app.game.outcome() is none => app.switch_to(:reaching)
    :char('u' | 'z') | :backspace => app.undo()
    :char('h') => app.ask_for_hint()
    :char('r') => app.open(app.level_index)
    :char('l') => app.switch_to(:choosing(app.level_index))
    :char('?') => app.switch_to(:reading_rules)
    :enter => app.advance()
    else => {}
  }
}

fn press_in_list(edit app: App, key: Key, index: Size) {
  if direction_of(key) is some(toward) and app.route.has(index + toward.dy) {
    return app.switch_to(:choosing(index + toward.dy))
  }

  match key {
    :enter | :char(' ') => app.choose(index)
    :escape | :char('l') => app.switch_to(:playing)
    else => {}
  }
}
