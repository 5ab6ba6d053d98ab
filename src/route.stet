// The levels that a player is offered. A file's can be offered only if every one checks ok.
import ./grid { Margins }
import ./level { Level }
import ./levels
import ./verdict

// A level is played only in a window that has room for its margins too.
pub data Stop { level: Level, margins: Margins }

pub type Route { pub readonly stops: List<Stop> }
  claim not @stops.is_empty()

// Has the line that a check prints for each level that isn't ok.
pub data Unfit { lines: List<Text> }

// The tests check the twelve, so the program starts without a search. They ask for no margins.
pub fn Route.built_in() -> Route {
  Route { stops: levels.all.map(level => Stop { level, margins: Margins {} }) }
}

// It fails with Unfit.
pub fn Route.checked(listed: [Level]) -> Route {
  require not listed.is_empty()

  var stops = List<Stop>(), lines = List<Text>()
  for index, level in listed {
    match verdict.of(level.start()) {
      :ok(_, margins) => stops.push(Stop { level, margins })
      other => lines.push(other.line(index, level.name))
    }
  }

  if not lines.is_empty() { fail Unfit { lines } }
  Route { stops }
}

pub fn Route.has(self, index: Int) -> Bool { 0 <= index < @stops.size }
