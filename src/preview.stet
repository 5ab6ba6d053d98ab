// What the player is shown of the next wind, before she moves.
import ./grid { Cell, Direction }
import ./ground { Ground }
import ./wind { Wind }
import ./yard { Yard }

pub data Preview {
  wind: Wind,
  // The weeds that roll if the keeper waits.
  rolling: List<Cell>,
  // The weeds that a post can tear from their clump, whatever the keeper does.
  tearing: List<Cell>,
}

pub fn of(yard: Yard, next: Wind) -> Preview {
  claim result.wind == next
  claim every weed in yard.weeds {
    result.rolling.has(weed) != wind.held(yard.ground, yard.weeds, next).has(weed)
  }

  claim every weed in result.rolling { yard.weeds.has(weed) }

  claim if wind.snagged(yard.ground, yard.weeds, next.toward) returns on_posts {
    every weed in on_posts {
      every other in yard.weeds {
        if weed.touches(other) and not on_posts.has(other) { result.tearing.has(weed) }
      }
    }
  }

  claim if wind.snagged(yard.ground, yard.weeds, next.toward) returns on_posts {
    every weed in result.tearing {
      on_posts.has(weed)
        and any other in yard.weeds { weed.touches(other) and not on_posts.has(other) }
    }
  }

  staying = wind.held(yard.ground, yard.weeds, next)
  snagged = wind.snagged(yard.ground, yard.weeds, next.toward)
  Preview {
    wind: next,
    rolling: yard.weeds.filter(weed => not staying.has(weed)),
    tearing: snagged.filter(
      weed => yard.weeds.any(other => weed.touches(other) and not snagged.has(other))
    ),
  }
}

// The posts that do the tearing. Each is at the front of a line of weeds.
pub fn Preview.cutting_posts(self, yard: Yard) -> List<Cell> {
  claim every weed in @tearing {
    any post in result { wind.runs_into(yard.weeds, weed, @wind.toward, post) }
  }

  claim every post in result {
    not yard.weeds.has(post)
      and any weed in @tearing { wind.runs_into(yard.weeds, weed, @wind.toward, post) }
  }

  var posts = List<Cell>()
  for weed in @tearing {
    var cell = weed
    while yard.weeds.has(cell) {
      invariant wind.runs_into(yard.weeds, weed, @wind.toward, cell)

      cell = cell.next(@wind.toward)
    }

    _ = posts.push_unique(cell)
  }

  posts
}

// Whether, of each two weeds that the roll has parted, one was in a line that ends at one of
// `posts`.
pub spec fn is_cut_only_at(
  posts: [Cell],
  weeds: [Cell],
  rolled: [Cell],
  toward: Direction,
) -> Bool {
  rolled.size == weeds.size and every a in 0..weeds.size {
    every b in 0..weeds.size {
      if weeds[a].touches(weeds[b]) and not rolled[a].touches(rolled[b]) {
        any post in posts {
          wind.runs_into(weeds, weeds[a], toward, post)
            or wind.runs_into(weeds, weeds[b], toward, post)
        }
      }
    }
  }
}

// The preview is made before the keeper moves, and the wind blows on the `ground` that she leaves.
pub proof fn every_break_is_shown(yard: Yard, ground: Ground, next: Wind) {
  require every cell: Cell {
    (yard.ground.tiles.get(cell) == :post) == (ground.tiles.get(cell) == :post)
  }

  claim if of(yard, next) returns shown
      and shown.cutting_posts(yard) returns lit
      and wind.roll(ground, yard.weeds, next) returns rolled {
    next.is_gust or is_cut_only_at(lit, yard.weeds, rolled, next.toward)
  }

  if of(yard, next) returns shown and wind.roll(ground, yard.weeds, next) returns rolled {
    was = wind.snagged(yard.ground, yard.weeds, next.toward)
    now = wind.snagged(ground, yard.weeds, next.toward)

    // Her move frees no snagged weed.
    prove every weed in was { now.has(weed) } by {
      wind.stays_snagged(yard.ground, ground, yard.weeds, next.toward, weed)
    }

    // Nor does it snag another.
    prove every weed in now { was.has(weed) } by {
      // This is the same argument, with her move taken back.
      wind.stays_snagged(ground, yard.ground, yard.weeds, next.toward, weed)
    }

    weeds = yard.weeds
    prove every a in 0..weeds.size {
      every b in 0..weeds.size {
        if not next.is_gust and weeds[a].touches(weeds[b]) and not rolled[a].touches(rolled[b]) {
          shown.tearing.has(weeds[a]) or shown.tearing.has(weeds[b])
        }
      }
    } by {
      prove (rolled[a] == weeds[a]) != (rolled[b] == weeds[b])
      prove was.has(weeds[a]) != was.has(weeds[b])
    }
  }
}

// Nothing but a post is ever lit.
pub proof fn only_posts_are_lit(yard: Yard, next: Wind) {
  claim if of(yard, next) returns shown and shown.cutting_posts(yard) returns lit {
    every post in lit { yard.ground.tiles.get(post) == :post }
  }

  if of(yard, next) returns shown and shown.cutting_posts(yard) returns lit {
    prove every weed in shown.tearing {
      every post in lit {
        if wind.runs_into(yard.weeds, weed, next.toward, post) {
          yard.ground.tiles.get(post) == :post
        }
      }
    } by {
      wind.snagged_line_ends_at_post(yard.ground, yard.weeds, next.toward, weed, post)
    }
  }
}
