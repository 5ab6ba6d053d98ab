// The player's sitting: which level is open, and what they can do to it. This knows nothing about
// keys or the screen.
import ./game { Game, Turn }
import ./grid { Direction, Margins }
import ./hint { Hint }
import ./level { Level }
import ./preview
import ./route { Route }
import ./yard { Move, Refusal }

pub type Mode =
  | playing
  | reaching  // The next direction says which cell to use.
  | reading_rules
  | choosing(Size)

pub type Notice = hint(Hint) | refusal(Refusal)

pub type App {
  pub readonly route: Route,
  pub readonly level_index: Size,
  pub readonly game: Game,
  pub readonly mode: Mode = :reading_rules,
  // The levels that have been won in this sitting.
  pub readonly delivered: Set<Int> = Set(),
  // Shown until the player next does something.
  pub readonly notice: Notice? = none,
  // True for a moment after each turn, while the weeds are drawn on their way.
  pub readonly is_mid_roll: Bool = false,
  // True while a wait for the mail has paused to show a lit post. Doing anything else calls it off.
  pub readonly is_waiting_for_mail: Bool = false,
}
  // The level that's open, and any that's chosen in the list, are on the route.
  claim @route.has(@level_index)
  claim if @mode is :choosing(index) { @route.has(index) }

pub fn App.new(route: Route = Route.built_in()) -> App {
  App { route, level_index: 0, game: route.stops[0].level.start() }
}

pub fn App.level(self) -> read Level { @route.stops[@level_index].level }

pub fn App.margins(self) -> Margins { @route.stops[@level_index].margins }

pub fn App.switch_to(edit self, mode: Mode) {
  require if mode is :choosing(index) { @route.has(index) }

  @mode = mode
  @notice = none
  @is_waiting_for_mail = false
  @settle()
}

pub fn App.settle(edit self) { @is_mid_roll = false }

pub fn App.open(edit self, index: Size) {
  require @route.has(index)

  @level_index = index
  @game = @level().start()
  @switch_to(:playing)
}

// Goes back to the open level if its try is unfinished, and otherwise starts the level afresh.
pub fn App.choose(edit self, index: Size) {
  require @route.has(index)

  if index == @level_index and @game.outcome() is none {
    @switch_to(:playing)
  } else {
    @open(index)
  }
}

// Opens the next level, if this one has been won and there is one.
pub fn App.advance(edit self) {
  if @game.outcome() == :delivered and @route.has(@level_index + 1) { @open(@level_index + 1) }
}

pub fn App.undo(edit self) {
  // It takes back just the last turn, however that was played, and F doesn't play it again.
  spec past = old @game.past
  claim if past.last() is some(turn) {
    identical(@game.yard, turn.before) and identical(@game.past, past[..past.size - 1])
  }

  claim not @is_waiting_for_mail

  @game.undo()
  @switch_to(:playing)
}

pub fn App.ask_for_hint(edit self) {
  @is_waiting_for_mail = false

  // A hint takes a search, so a key that's held down mustn't start one for each repeat.
  if @notice is some(:hint(_)) { return }
  if @game.outcome() != :delivered { @notice = :hint(hint.of(@game)) }
}

// Walking into a shut gate opens it, and walking into a panel picks it up.
pub fn App.walk(edit self, toward: Direction) {
  ground = @game.yard.ground
  is_handled = ground.tiles.get(ground.keeper.next(toward)) is some(:shut_gate | :panel)
  @play(if is_handled { :reach(toward) } else { :step(toward) })
}

pub fn App.play(edit self, move: Move) {
  claim if (old @game).outcome() is none and (old @game).yard.allows(move) {
    identical(@game.past, old @game.past + [Turn { before: old @game.yard, move }])
  }

  @switch_to(:playing)
  if @game.outcome() is not none { return }
  @game.play(move) catch refusal {
    @notice = :refusal(refusal)
    return
  }

  @is_mid_roll = true
  if @game.outcome() == :delivered { _ = @delivered.add(@level_index) }
}

// Waits turn after turn. It pauses at a lit post, which the player has to be shown before it cuts,
// and pause.stet then calls it again. The forecast has already shown every gust. `is_seen` says
// whether the player has had time to see the position that it starts from.
pub fn App.wait_for_mail(edit self, is_seen: Bool) {
  spec played = old @game.past.size
  claim if (old @game).outcome() is not none { identical(self, old self) }
  claim if (old @game).outcome() is none {
    @game.past.size >= played and @is_waiting_for_mail == (@game.outcome() is none)
  }

  // It plays its first turn unless a post is lit that hasn't been seen.
  claim if (old @game).outcome() is none {
    (@game.past.size > played) == (is_seen or not (old @game).has_lit_post())
  }

  // It does just what as many single waits would, to the game and to the list's marks.
  claim if after_waits(old self, @game.past.size - played) returns by_hand {
    identical(@game, by_hand.game) and identical(@delivered, by_hand.delivered)
  }

  // It pauses only at a lit post, and no turn after its first is played with a post lit.
  claim if @game.outcome() is none { @game.has_lit_post() }
  claim every turn in played + 1..@game.past.size {
    preview.of(@game.past[turn].before, @game.winds[turn]).tearing.is_empty()
  }

  if @game.outcome() is not none { return }

  // Only the position that it starts from can have been seen.
  if is_seen { @play(:wait) }
  while @game.outcome() is none and not @game.has_lit_post() {
    invariant identical(self, after_waits(old self, @game.past.size - played))
    invariant if @game.past.size > played { not @is_waiting_for_mail }

    @play(:wait)
  }

  // It has stopped at a lit post. If it played no turn, a hint or a refusal may still be showing,
  // and would hide the warning about the post.
  if @game.outcome() is none {
    @notice = none
    @is_waiting_for_mail = true
  }
}

// Where so many presses of Space lead.
spec fn after_waits(app: App, turns: Int) -> App {
  if turns <= 0 { app } else { after_wait(after_waits(app, turns - 1)) }
}

// A claim can't make a call that edits its argument.
fn after_wait(take app: App) -> App {
  app.play(:wait)
  app
}
