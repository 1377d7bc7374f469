// Each test makes a change that no mutation would, and expects the rule about it to refuse.
import ../share/recipe { Recipe }
import ./game { Turn }
import ./state { broken_rule }

fn breaks(rule: Str, user: Str, was: Game?, now: Game?, time: Moment = Moment.epoch()) -> Bool {
  broken_rule(user, was, now, time) is some(name) and name.contains(rule)
}

// Ann is the host, and Bo has sat down.
fn gathering() -> Game {
  recipe = Recipe { title: "Roll", tray: :teatime, filling: :raspberry }
  Game { ..Game(recipe, "ann", invitation: "code"), players: ["ann", "bo"] }
}

fn started() -> Game {
  Game { ..gathering(), turn: Turn { number: 0, since: Moment.epoch() } }
}

test "only its host adds a game, or deletes an unfinished one" {
  expect broken_rule("ann", none, gathering()) is none
  expect breaks("host adds", "bo", none, gathering())
  expect breaks("host adds", "ann", none, started())
  expect broken_rule("ann", started(), none) is none
  expect breaks("host adds", "bo", started(), none)
  expect breaks("host adds", "ann", Game { ..started(), strip: "A".repeat(49) }, none)
}

test "an outsider can only seat themselves" {
  with_cy = Game { ..gathering(), players: ["ann", "bo", "cy"] }
  expect broken_rule("cy", gathering(), with_cy) is none
  expect breaks("its players change", "mal", gathering(), with_cy)
  expect breaks("its players change", "cy", gathering(), Game { ..with_cy, invitation: "mine" })
}

test "a game keeps its host, its recipe and its starting players" {
  recipe = Recipe { ..started().recipe, tray: :party }
  expect breaks("keeps its host", "ann", started(), Game { ..started(), recipe })
  expect breaks("keeps its host", "ann", started(), Game { ..started(), host: "bo" })
  expect breaks("keeps its host", "ann", started(), Game { ..started(), players: ["bo", "ann"] })
  expect breaks("keeps its host", "ann", started(), gathering())
}

test "only the host starts a game or removes a player" {
  with_cy = Game { ..gathering(), players: ["ann", "bo", "cy"] }
  expect broken_rule(each("ann", "cy"), with_cy, gathering()) is none
  expect breaks("host starts", "bo", with_cy, gathering())
  expect breaks("host starts", "bo", gathering(), started())
}
