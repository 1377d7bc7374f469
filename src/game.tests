// Bare games, for the tests that need no server.
import ../share/recipe { Tray, TurnClock }

// Ann has just made it.
pub fn fresh(
  tray: Tray = :teatime,
  clock: TurnClock = :no_clock,
  invitation: Str = "code",
) -> Game {
  Game(Recipe { title: "Roll", tray, filling: :raspberry, clock }, "ann", invitation)
}

// Bo has sat down too.
pub fn gathering(tray: Tray = :teatime, clock: TurnClock = :no_clock) -> Game {
  Game { ..fresh(tray, clock), players: ["ann", "bo"] }
}

// Ann's first turn began at `Moment.epoch()`.
pub fn started(tray: Tray = :teatime, clock: TurnClock = :no_clock) -> Game {
  Game { ..gathering(tray, clock), turn: Turn { number: 0, since: Moment.epoch() } }
}
