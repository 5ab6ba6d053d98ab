// The levels that a player is offered. A file's can be offered only if every one checks ok.
import ./level { Level }
import ./levels
import ./verdict

pub type Route { pub readonly levels: List<Level> }
  claim not @levels.is_empty()

// Has the line that a check prints for each level that isn't ok.
pub data Unfit { lines: List<Text> }

// The tests check the twelve, so the program starts without a search.
pub fn Route.built_in() -> Route { Route { levels: levels.all } }

// It fails with Unfit.
pub fn Route.checked(listed: [Level]) -> Route {
  require not listed.is_empty()

  var lines = List<Text>()
  for index, level in listed {
    found = verdict.of(level.start())
    if found is not :ok(_) { lines.push(found.line(index, level.name)) }
  }

  if not lines.is_empty() { fail Unfit { lines } }
  Route { levels: listed }
}

pub fn Route.has(self, index: Int) -> Bool { 0 <= index < @levels.size }
