// How long the present turn has left.
import icons { Icon }
import tab
import ../../src/games
import ./device_clock { DeviceClock }

// A typed word is played for its player when this much time is left.
const last_call = 3s

// If the countdown may be further out than this, the server is soon asked for its time again.
const tolerance = 400ms

// `deadline` is by the server's clock, and is none unless a turn is being timed.
pub helper turn_timer(deadline: Moment?) {
  // The countdown runs on the device's uptime, which was zero at these times by each clock.
  var uptime = 0s
  var zero_by_server: Moment? = none
  var zero_by_device = Clock.now()  // The server draws the first screen, and has no DeviceClock.

  pub live left = deadline.map(end => end - (@zero_by_server else @zero_by_device) - @uptime)
  pub live is_before_last_call = @left is some(left) and left > last_call

  // The device's own clock isn't trusted with this, or a fast one would play a word early.
  pub live is_last_call =
    @zero_by_server is not none and @left is some(left) and 0s < left <= last_call

  task tick {
    restart on deadline, @zero_by_server

    loop {
      @uptime = DeviceClock.uptime()
      zero = DeviceClock.now() - @uptime
      if (zero - @zero_by_device).abs() > tolerance { @zero_by_device = zero }
      remaining = @left else return
      if remaining <= 0s { return }
      await sleep(remaining - 1s * (whole_seconds(remaining) - 1))
    }
  }

  // Over a day's turn, the clocks can drift apart by more than the last call allows for. If the
  // device's two disagree, it has been reset or has slept, and only the server can say which.
  task compare_clocks {
    run while tab.visible and deadline is not none
    restart on deadline, @zero_by_device

    loop {
      asked_at = DeviceClock.uptime()

      // If the server is out of reach, the page says so already.
      server_time: Moment? = await Server.games.server_time() catch _ { none }
      answered_at = DeviceClock.uptime()
      if server_time is some(time) {
        @zero_by_server = corrected(@zero_by_server, time - answered_at, time - asked_at)
      }

      is_exact = server_time is not none and answered_at - asked_at <= tolerance
      await sleep(if is_exact { 1m } else { 4s })
    }
  }
}

// The server read its clock at some point between the question and the answer, so an answer only
// shows that the truth lies from `earliest` to `latest`.
fn corrected(estimate: Moment?, earliest: Moment, latest: Moment) -> Moment {
  claim if earliest <= latest { earliest <= result <= latest }

  // However long an answer was held up, it doesn't make the countdown any more wrong.
  claim every truth: Moment {
    if earliest <= truth <= latest and estimate is some(was) {
      was <= result <= truth or truth <= result <= was
    }
  }

  // With nothing else to go on, the countdown is never fast.
  claim if estimate is none { result <= earliest }

  min(max(estimate else earliest, earliest), latest)
}

pub view Countdown(timer: turn_timer) {
  left = timer.left else return

  <p class="countdown" class.danger={left <= 30s} role="timer" aria-label="Time left in this turn">
    <Icon name={icons.timer}/><time>{clock_face(left)}</time>
  </p>
}

// This rounds up, so that the countdown reaches 0:00 just as the time is up.
fn whole_seconds(left: Duration) -> Int { max(left.micros(), 0).ceil_div(1_000_000) }

fn clock_face(left: Duration) -> Text {
  total = whole_seconds(left)
  (hours, minutes, seconds) = (total / 3600, total / 60 % 60, (total % 60).zero_pad(2))
  if hours > 0 { "{hours}:{minutes.zero_pad(2)}:{seconds}" } else { "{minutes}:{seconds}" }
}

expect [24h, 1h + 5s, 3m, 59_001ms, 1ms, 0s, 0s - 2s].map(clock_face)
  == ["24:00:00", "1:00:05", "3:00", "1:00", "0:01", "0:00", "0:00"]
