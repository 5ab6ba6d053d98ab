// The player's sitting: which level is open, and what they can do to it. This knows nothing about
// keys or the screen.
import ./game { Game }
import ./grid { Direction, Margins }
import ./hint { Hint }
import ./level { Level }
import ./route { Route }
import ./yard { Move, Refusal }

pub type Mode =
  | playing
  | reaching  // The next direction says which cell to use.
  | reading_rules
  | choosing(Size)

pub type Notice = hint(Hint) | refusal(Refusal)

pub type App {
  pub readonly route: Route,
  pub readonly level_index: Size,
  pub readonly game: Game,
  pub readonly mode: Mode = :reading_rules,
  // The levels that have been won in this sitting.
  pub readonly delivered: Set<Int> = Set(),
  // Shown until the player next does something.
  pub readonly notice: Notice? = none,
  // True for a moment after each turn, while the weeds are drawn on their way.
  pub readonly is_mid_roll: Bool = false,
  // True while a wait for the mail has paused to show a lit post. Doing anything else calls it off.
  pub readonly is_waiting_for_mail: Bool = false,
}
  // The level that's open, and any that's chosen in the list, are on the route.
  claim @route.has(@level_index)
  claim if @mode is :choosing(index) { @route.has(index) }

pub fn App.new(route: Route = Route.built_in()) -> App {
  App { route, level_index: 0, game: route.stops[0].level.start() }
}

pub fn App.level(self) -> read Level { @route.stops[@level_index].level }

pub fn App.margins(self) -> Margins { @route.stops[@level_index].margins }

pub fn App.switch_to(edit self, mode: Mode) {
  require if mode is :choosing(index) { @route.has(index) }

  @mode = mode
  @notice = none
  @is_waiting_for_mail = false
  @settle()
}

pub fn App.settle(edit self) { @is_mid_roll = false }

pub fn App.open(edit self, index: Size) {
  require @route.has(index)

  @level_index = index
  @game = @level().start()
  @switch_to(:playing)
}

// Opens the next level, if this one has been won and there is one.
pub fn App.advance(edit self) {
  if @game.outcome() == :delivered and @route.has(@level_index + 1) { @open(@level_index + 1) }
}

pub fn App.undo(edit self) {
  @game.undo()
  @switch_to(:playing)
}

pub fn App.ask_for_hint(edit self) {
  @is_waiting_for_mail = false

  // A hint takes a search, so a key that's held down mustn't start one for each repeat.
  if @notice is some(:hint(_)) { return }
  if @game.outcome() != :delivered { @notice = :hint(hint.of(@game)) }
}

// Walking into a shut gate opens it, and walking into a panel picks it up.
pub fn App.walk(edit self, toward: Direction) {
  ground = @game.yard.ground
  is_handled = ground.tiles.get(ground.keeper.next(toward)) is some(:shut_gate | :panel)
  @play(if is_handled { :reach(toward) } else { :step(toward) })
}

pub fn App.play(edit self, move: Move) {
  @switch_to(:playing)
  if @game.outcome() is not none { return }
  @game.play(move) catch refusal {
    @notice = :refusal(refusal)
    return
  }

  @is_mid_roll = true
  if @game.outcome() == :delivered { _ = @delivered.add(@level_index) }
}

// Waits turn after turn. It pauses at a lit post, which the player has to be shown before it cuts,
// and is then called again. The forecast has already shown every gust.
pub fn App.wait_for_mail(edit self) {
  while @game.outcome() is none {
    @play(:wait)
    if @game.has_lit_post() {
      @is_waiting_for_mail = true
      return
    }
  }
}
