// How long the present turn has left.
import icons { Icon }
import tab
import ../../src/games
import ./device_clock { DeviceClock }

// A typed word is played for its player when this much time is left.
const last_call = 3s

// `deadline` is by the server's clock, and is none unless a turn is being timed.
pub helper turn_timer(deadline: Moment?) {
  var lag: Duration? = none  // How far this device's clock is behind the server's, once it's known.
  var ticked_at = Clock.now()  // The server draws the first screen, and has no DeviceClock.

  pub live left = deadline.map(end => end - @ticked_at - (@lag else 0s))
  pub live is_before_last_call = @left is some(left) and left > last_call

  // The device's own clock isn't trusted with this, or a fast one would play a word early.
  pub live is_last_call = @lag is not none and @left is some(left) and 0s < left <= last_call

  // Over a day's turn, the clocks can drift apart by more than the last call allows for.
  task compare_clocks {
    run while tab.visible and deadline is not none
    restart on deadline

    loop {
      // If the server is out of reach, the page says so already, and the last answer will do.
      server_time: Moment? = await Server.games.server_time() catch _ { none }
      if server_time is some(time) { @lag = time - DeviceClock.now() }
      await sleep(if @lag is none { 2s } else { 1m })
    }
  }

  task tick {
    restart on deadline, @lag

    loop {
      @ticked_at = DeviceClock.now()
      remaining = @left else return
      if remaining <= 0s { return }
      await sleep(remaining - 1s * (whole_seconds(remaining) - 1))
    }
  }
}

pub view Countdown(timer: turn_timer) {
  left = timer.left else return

  <p class="countdown" class.danger={left <= 30s} role="timer" aria-label="Time left in this turn">
    <Icon name={icons.timer}/><time>{clock_face(left)}</time>
  </p>
}

// This rounds up, so that the countdown reaches 0:00 just as the time is up.
fn whole_seconds(left: Duration) -> Int { max(left.micros(), 0).ceil_div(1_000_000) }

fn clock_face(left: Duration) -> Text {
  total = whole_seconds(left)
  (hours, minutes, seconds) = (total / 3600, total / 60 % 60, (total % 60).zero_pad(2))
  if hours > 0 { "{hours}:{minutes.zero_pad(2)}:{seconds}" } else { "{minutes}:{seconds}" }
}

expect [24h, 1h + 5s, 3m, 59_001ms, 1ms, 0s, 0s - 2s].map(clock_face)
  == ["24:00:00", "1:00:05", "3:00", "1:00", "0:01", "0:00", "0:00"]
