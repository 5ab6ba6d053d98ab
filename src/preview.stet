// What the player is shown of the next wind, before she moves.
import ./grid { Cell }
import ./wind { Wind }
import ./yard { Yard }

pub data Preview {
  wind: Wind,
  // The weeds that roll if the keeper waits.
  rolling: List<Cell>,
  // The weeds that a post can tear from their clump, whatever the keeper does.
  tearing: List<Cell>,
}

pub fn of(yard: Yard, next: Wind) -> Preview {
  claim result.wind == next
  claim every weed in yard.weeds {
    result.rolling.has(weed) != wind.held(yard.ground, yard.weeds, next).has(weed)
  }

  claim if wind.snagged(yard.ground, yard.weeds, next.toward) returns on_posts {
    every weed in on_posts {
      every other in yard.weeds {
        if weed.touches(other) and not on_posts.has(other) { result.tearing.has(weed) }
      }
    }
  }

  staying = wind.held(yard.ground, yard.weeds, next)
  snagged = wind.snagged(yard.ground, yard.weeds, next.toward)
  Preview {
    wind: next,
    rolling: yard.weeds.filter(weed => not staying.has(weed)),
    tearing: snagged.filter(
      weed => yard.weeds.any(other => weed.touches(other) and not snagged.has(other))
    ),
  }
}

// The posts that do the tearing. Each is at the front of a line of weeds.
pub fn Preview.cutting_posts(self, yard: Yard) -> List<Cell> {
  var posts = List<Cell>()
  for weed in @tearing {
    var cell = weed
    while yard.weeds.has(cell) { cell = cell.next(@wind.toward) }
    _ = posts.push_unique(cell)
  }

  posts
}
