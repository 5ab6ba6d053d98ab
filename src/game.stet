// One attempt at a yard: its turns so far, the winds to come, and how it ends.
import ./preview { Preview }
import ./wind { Wind }
import ./yard { Move, Yard }

pub type Outcome = delivered | buried

pub data Turn { before: Yard, move: Move }

// The mail arrives after the last of `winds`.
pub type Game {
  pub readonly winds: List<Wind>,
  pub readonly yard: Yard,
  pub readonly past: List<Turn>,
}
  claim @past.size <= @winds.size
  // Nothing that the player does changes the winds.
  claim every method { @winds == old @winds }

pub fn Game.new(take yard: Yard, take winds: List<Wind>) -> Game {
  claim identical(result.yard, old yard) and result.winds == old winds and result.past.is_empty()

  Game { winds, yard, past: [] }
}

// The winds that are still to blow, with the next one first.
pub fn Game.forecast(self) -> [Wind] {
  claim result.size == @winds.size - @past.size
  claim every at, shown in result { shown == @winds[@past.size + at] }

  @winds[@past.size..]
}

// Returns none once there's no wind left.
pub fn Game.preview(self) -> Preview? {
  claim (result is none) == @forecast().is_empty()
  claim if result is some(shown) { shown == preview.of(@yard, @forecast()[0]) }

  preview.of(@yard, try @forecast().first())
}

pub fn Game.has_lit_post(self) -> Bool {
  claim if @preview() is some(shown) and shown.cutting_posts(@yard) returns lit {
    result == not lit.is_empty()
  }

  @preview() is some(shown) and not shown.tearing.is_empty()
}

// Returns none until the mail arrives.
pub fn Game.outcome(self) -> Outcome? {
  claim (result is none) == (@past.size < @winds.size)
  claim (result == :delivered)
    == (@past.size == @winds.size
      and every weed in @yard.weeds { @yard.ground.tiles.get(weed) != :doorway })

  if not @forecast().is_empty() { return none }
  if @yard.is_doorway_clear() { :delivered } else { :buried }
}

// The keeper moves, and then the next wind blows. It fails with a Refusal, which costs no turn.
pub fn Game.play(edit self, move: Move) {
  require @past.size < @winds.size
  claim succeeds == (old @yard).allows(move)
  claim if succeeds { @yard.follows_from(old @yard, move) }
  claim if fails { identical(self, old self) }
  claim if succeeds { @forecast() == (old self).forecast()[1..] }
  claim if succeeds {
    identical(@past, old @past + [Turn { before: old @yard, move }])
  }

  // The weeds are where the first wind of the forecast left them.
  claim if succeeds {
    every weed in @yard.weeds {
      wind.roll(@yard.ground, old @yard.weeds, (old self).forecast()[0]).has(weed)
    }
  }

  claim if succeeds {
    every weed in wind.roll(@yard.ground, old @yard.weeds, (old self).forecast()[0]) {
      @yard.weeds.has(weed)
        or (not @yard.ground.is_on_map(weed)
          and every kept in @yard.weeds { not kept.touches(weed) })
    }
  }

  claim if succeeds {
    every at, weed in @yard.weeds {
      @yard.ground.is_on_map(weed) or any earlier in 0..at { @yard.weeds[earlier].touches(weed) }
    }
  }

  // Two weeds that touch are parted only by a gust, or by a post that the preview picked out
  // before the keeper moved.
  claim if succeeds
      and preview.of(old @yard, (old self).forecast()[0]) returns shown
      and shown.cutting_posts(old @yard) returns lit
      and wind.roll(@yard.ground, old @yard.weeds, shown.wind) returns rolled {
    shown.wind.is_gust or preview.is_cut_only_at(lit, old @yard.weeds, rolled, shown.wind.toward)
  }

  before = @yard
  @yard.act(move)
  @yard.blow(@winds[@past.size])
  proof preview.every_break_is_shown(before, @yard.ground, @winds[@past.size])
  @past.push(Turn { before, move })
}

// Takes back the last turn, if there was one.
pub fn Game.undo(edit self) {
  claim if (old @past).last() is some(turn) {
    identical(@yard, turn.before) and identical(@past, (old @past)[..old @past.size - 1])
  }

  claim if (old @past).is_empty() { identical(self, old self) }

  if @past.pop() is some(turn) { @yard = turn.before }
}

// Whether these moves are all allowed, take the turns that are left, and deliver the mail.
pub fn Game.is_won_by(self, moves: [Move]) -> Bool {
  if moves.size != @forecast().size { return false }
  var game = copy self
  for move in moves {
    game.play(move) catch _ { return false }
  }

  game.outcome() == :delivered
}
