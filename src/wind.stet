// What one wind does to the weeds.
//
// A clump is just weeds that touch, so nothing records the hooks. Weeds hook by ending a turn side
// by side, and the code works out which ones stay put. All the others roll.
import ./grid { Cell, Direction }
import ./ground { Ground }

pub data Wind { toward: Direction, is_gust: Bool = false }

// Whether `end` is straight downwind of `start`, and every cell before it on the way has a weed.
pub spec fn runs_into(weeds: [Cell], start: Cell, toward: Direction, end: Cell) -> Bool {
  start.lane(toward) == end.lane(toward)
    and start.progress(toward) <= end.progress(toward)
    and every cell: Cell {
      if cell.lane(toward) == end.lane(toward)
          and start.progress(toward) <= cell.progress(toward) < end.progress(toward) {
        weeds.has(cell)
      }
    }
}

// Returns the weeds that are caught on a post: those in an unbroken line that ends at one. The
// keeper can't change which they are, so the screen can show them before she moves.
pub fn snagged(ground: Ground, weeds: [Cell], toward: Direction) -> List<Cell> {
  claim every weed in result { weeds.has(weed) }
  claim every weed in weeds {
    if ground.tiles.get(weed.next(toward)) == :post or result.has(weed.next(toward)) {
      result.has(weed)
    }
  }

  claim every weed in result {
    ground.tiles.get(weed.next(toward)) == :post or result.has(weed.next(toward))
  }

  grid.spread(
    weeds,
    weed => ground.tiles.get(weed.next(toward)) == :post,
    (front, weed) => weed.next(toward) == front,
  )
}

// Whether `weed` has to stay put because `other` does. It may be right behind that one, or hooked
// to it. No hook holds in a gust, and a post tears off the weeds that it has snagged.
fn is_held_by(weed: Cell, other: Cell, wind: Wind, on_posts: [Cell]) -> Bool {
  weed.next(wind.toward) == other
    or (weed.touches(other) and not wind.is_gust and not on_posts.has(other))
}

// Returns the weeds that this wind can't move.
pub fn held(ground: Ground, weeds: [Cell], wind: Wind) -> List<Cell> {
  claim every weed in result { weeds.has(weed) }
  claim every weed in weeds {
    if ground.stops_weeds(weed.next(wind.toward)) or result.has(weed.next(wind.toward)) {
      result.has(weed)
    }
  }

  // A weed that touches a held one is held too, unless it's a gust or a post has snagged that one.
  claim if not wind.is_gust {
    every other in result {
      every weed in weeds {
        if weed.touches(other) and not snagged(ground, weeds, wind.toward).has(other) {
          result.has(weed)
        }
      }
    }
  }

  claim every weed in snagged(ground, weeds, wind.toward) { result.has(weed) }

  // Nothing else is held. Each weed is stopped itself, or held by one that's earlier in the list.
  claim every at, weed in result {
    ground.stops_weeds(weed.next(wind.toward)) or any earlier in 0..at {
      weed.next(wind.toward) == result[earlier]
        or (weed.touches(result[earlier])
          and not wind.is_gust
          and not snagged(ground, weeds, wind.toward).has(result[earlier]))
    }
  }

  on_posts = snagged(ground, weeds, wind.toward)
  grid.spread(
    weeds,
    weed => ground.stops_weeds(weed.next(wind.toward)),
    (other, weed) => is_held_by(weed, other, wind, on_posts),
  )
}

// Returns where each weed is after the wind, in the same order.
pub fn roll(ground: Ground, weeds: [Cell], wind: Wind) -> List<Cell> {
  claim result.size == weeds.size
  claim every at, weed in weeds {
    result[at] == if held(ground, weeds, wind).has(weed) { weed } else { weed.next(wind.toward) }
  }

  // No weed rolls onto anything solid, the keeper or another weed.
  claim every at, weed in weeds { result[at] == weed or not ground.stops_weeds(result[at]) }
  claim every a in 0..weeds.size {
    every b in 0..weeds.size {
      if weeds[a] != weeds[b] { result[a] != result[b] }
    }
  }

  // Weeds that touch still do afterward, unless it's a gust or a post has snagged just one of them.
  claim if not wind.is_gust and snagged(ground, weeds, wind.toward) returns on_posts {
    every a in 0..weeds.size {
      every b in 0..weeds.size {
        if weeds[a].touches(weeds[b]) and on_posts.has(weeds[a]) == on_posts.has(weeds[b]) {
          (result[a] == weeds[a]) == (result[b] == weeds[b])
        }
      }
    }
  }

  staying = held(ground, weeds, wind)

  weeds.map(weed => if staying.has(weed) { weed } else { weed.next(wind.toward) })
}

// Leaves out the clumps that are wholly beyond the map's edge. One that's partly over stays whole.
pub fn remaining(ground: Ground, weeds: [Cell]) -> List<Cell> {
  claim result.all_distinct(weed => weed)
  claim every weed in result { weeds.has(weed) }
  claim every weed in weeds {
    if not result.has(weed) {
      not ground.is_on_map(weed) and every kept in result { not kept.touches(weed) }
    }
  }

  // Each weed that's kept is on the map, or hooked to one that's earlier in the list.
  claim every at, weed in result {
    ground.is_on_map(weed) or any earlier in 0..at { result[earlier].touches(weed) }
  }

  grid.spread(weeds, weed => ground.is_on_map(weed), (a, b) => a.touches(b))
}

// Follows a snagged weed's line to its end, which is a post.
pub proof fn snagged_line_ends_at_post(
  ground: Ground,
  weeds: [Cell],
  toward: Direction,
  weed: Cell,
  end: Cell,
) {
  require snagged(ground, weeds, toward) returns _, snagged(ground, weeds, toward).has(weed)
  require every other in weeds { ground.tiles.get(other) != :post }
  require runs_into(weeds, weed, toward, end), not weeds.has(end)
  claim ground.tiles.get(end) == :post
  decreases end.progress(toward) - weed.progress(toward)

  if weed.next(toward) != end {
    snagged_line_ends_at_post(ground, weeds, toward, weed.next(toward), end)
  }
}

// Moving anything but a post doesn't free a snagged weed.
pub proof fn stays_snagged(
  before: Ground,
  after: Ground,
  weeds: [Cell],
  toward: Direction,
  weed: Cell,
) {
  require every cell: Cell {
    (before.tiles.get(cell) == :post) == (after.tiles.get(cell) == :post)
  }

  require snagged(before, weeds, toward) returns _, snagged(before, weeds, toward).has(weed)
  require snagged(after, weeds, toward) returns _
  claim snagged(after, weeds, toward).has(weed)
  decreases weeds.count(other => other.progress(toward) > weed.progress(toward))

  if before.tiles.get(weed.next(toward)) != :post {
    stays_snagged(before, after, weeds, toward, weed.next(toward))
  }
}
