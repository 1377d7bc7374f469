// The countdown follows the server's clock, whatever the network or the device's clock does.
import test_tabs { css }
import time
import server/scenarios { wait }
import ../site/src/device_clock { DeviceClock }
import ./bos_turn { BosTurn, after_toast }
import ./main { play }
import ./scenes { three_friends }
import ./screens { at_table, says }
import ./wrong_clock { WrongClock }

with scenarios, test_tabs

// Bo's turn begins at a known time, so that a WrongClock can be told when to change.
const start = time.parse("2027-03-01T09:01:00Z") else panic("that's a time")

fn BosTurn.lasted(self) -> Duration { 3m - (@ann.time_left() else panic("a clock is running")) }

// A fault only holds up one reply, so it's set again and again, and a second try is held up too.
// The replies then arrive in order.
fn BosTurn.hold_replies(self, until: Duration) {
  for left in reverse 1..=(until - @lasted()).ms() / 250 {
    @tab.set_network(:late_reply(249ms * left), only: "/_calls/", optional: true)
    wait(250ms)
  }

  @tab.set_network(:ok)
}

// Whether the countdown is within a second of the truth, once the turn has lasted this long.
fn BosTurn.is_right_at(self, lasted: Duration) -> Bool {
  @wait_until(lasted)
  (minutes, some(seconds)) = @tab.texts(css(".countdown"))[0].cut(':') else return false
  shown = 1m * (minutes.to_int() else return false) + 1s * (seconds.to_int() else return false)
  -1s <= shown - (3m - lasted) <= 1s
}

fn BosTurn.expect_played_on_time(self) {
  expect @is_right_at(2m + 55s)
  @wait_until(2m + 56s + 800ms)
  expect @ann.who_is_up() == "Bo" and @strip() == "RASPBERRYTOAST"
  wait(700ms)
  expect @strip() == "RASPBERRYTOASTDOUGH" and @ann.scores() == [0, 3, 0]
}

test "everyone sees the countdown, even on a wrong clock, and then whose time ran out"
    with DeviceClock = WrongClock { ahead: each(0s, 10m, -10m) } {
  set_time_limit(2m)
  play(() => {
    (ann, bo, cy) = three_friends(:three_minutes)
    tabs = [at_table(ann), at_table(bo), at_table(cy)]
    ann.add("TOAST")
    wait(100s + 500ms)
    for tab in tabs { expect tab.texts(css(".countdown")) == ["1:20"] }
    wait(85s)
    for tab in tabs {
      expect says(tab, "Bo's time ran out.") and tab.texts(css(".countdown")) == ["2:55"]
    }
  })
}

test "a countdown doesn't have its game sent again" {
  play(() => {
    tab = at_table(three_friends(:three_minutes).0)
    wait(20s)
    expect tab.received_text().split_text("strip_version").list().size == 2
  })
}

test "a word is played at 0:03, though the server's replies were held up a minute before" {
  set_time_limit(2m)
  play(() => {
    game = after_toast(opens_at: 1m, begins: start)
    game.draft_dough()
    (from, until) = each((2m - 250ms, 2m + 5s), (1m + 59s, 2m + 10s))
    game.wait_until(from)
    game.hold_replies(until)
    game.expect_played_on_time()
  })
}

test "a page whose first answer took a second doesn't play its word a second late" {
  set_time_limit(2m)
  play(() => {
    game = after_toast(opens_at: 2m + 20s, begins: start)
    game.tab.set_network(:late_reply(950ms), only: "server_time")
    game.tab.reload()
    game.draft_dough()
    game.expect_played_on_time()
  })
}

test "a word is played at 0:03, though the device's clock was reset"
    with DeviceClock = WrongClock { reset_at: start + 2m + 10s, reset_by: each(-10s, 10m) } {
  set_time_limit(2m)
  play(() => {
    game = after_toast(opens_at: 2m, begins: start)
    game.draft_dough()
    game.expect_played_on_time()
  })
}

test "a word is played at 0:03, though the device slept and woke with no network"
    with DeviceClock = WrongClock { reset_at: start + 2m + 30s, slept: 20s } {
  set_time_limit(2m)
  play(() => {
    game = after_toast(opens_at: 2m + 5s, begins: start)
    game.draft_dough()
    game.wait_until(2m + 29s)
    game.tab.set_network(:offline)
    game.wait_until(2m + 40s)
    game.tab.set_network(:ok)
    game.expect_played_on_time()
  })
}

// These are in seconds.
type StallEnd = Int where 140 <= it <= 165
type StallLength = Int where 1 <= it <= 20

test "ten seconds after any stall and any reset, the countdown is right and the word is on time" (
  end: StallEnd,
  length: StallLength,
  holds_first_answer: Bool,
  reset_ms: i32,
) with DeviceClock = WrongClock { reset_at: start + 1s * end, reset_by: 1ms * Int(reset_ms) } {
  set_time_limit(3m)
  (from, until) = (1s * (end - length), 1s * end)
  play(() => {
    // The page asks for the time when it's loaded, and whenever it comes back into view.
    game = after_toast(opens_at: from - 1s, begins: start)
    game.wait_until(from)
    game.tab.set_network(:late_reply(until - from), only: "server_time")
    if holds_first_answer {
      game.tab.reload()
    } else {
      game.tab.hide()
      game.tab.show()
    }

    game.hold_replies(until)
    game.draft_dough()
    expect game.is_right_at(until + 10s)
    game.expect_played_on_time()
  })
}
