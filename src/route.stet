// The levels that a player is offered. A file's can be offered only if every one checks ok.
import ./grid { Margins }
import ./level { Level }
import ./levels
import ./verdict

// A level is played only in a window that has room for its margins too.
pub data Stop { level: Level, margins: Margins }

spec fn Stop.is_checked(self) -> Bool {
  verdict.of(@level.start()) is :ok(_, needed) and @margins == needed
}

pub type Route { pub readonly stops: List<Stop> }
  claim not @stops.is_empty()

// Has the line that a check prints for each level that isn't ok.
pub data Unfit { lines: List<Text> }

// The tests check the twelve, so the program starts without a search. They ask for no margins.
pub fn Route.built_in() -> Route {
  Route { stops: levels.all.map(level => Stop { level, margins: Margins {} }) }
}

// It fails with Unfit.
pub fn Route.checked(listed: [Level]) -> Route {
  require not listed.is_empty()
  claim succeeds == every level in listed { verdict.of(level.start()) is :ok(_, _) }
  claim if succeeds {
    result.stops.size == listed.size
      and every at, stop in result.stops { stop.level == listed[at] and stop.is_checked() }
  }

  var stops = List<Stop>(), lines = List<Text>()
  for index, level in listed {
    invariant lines.is_empty()
      == every earlier in listed[..index] { verdict.of(earlier.start()) is :ok(_, _) }
    invariant if lines.is_empty() {
      stops.size == index
        and every at, stop in stops { stop.level == listed[at] and stop.is_checked() }
    }

    match verdict.of(level.start()) {
      :ok(_, margins) => stops.push(Stop { level, margins })
      other => lines.push(other.line(index, level.name))
    }
  }

  if not lines.is_empty() { fail Unfit { lines } }
  Route { stops }
}

pub fn Route.has(self, index: Int) -> Bool { 0 <= index < @stops.size }
