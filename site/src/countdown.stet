// How long the present turn has left.
import icons { Icon }

// `time_left` is the server's latest answer, so it doesn't matter if this device's clock is wrong.
pub view Countdown(time_left: Duration) {
  var left = time_left

  task tick {
    restart on time_left

    deadline = Clock.now() + time_left
    @left = time_left
    while @left > 0s {
      await sleep(@left - 1s * (whole_seconds(@left) - 1))
      @left = deadline - Clock.now()
    }
  }

  <p class="countdown" class.danger={@left <= 30s} role="timer" aria-label="Time left in this turn">
    <Icon name={icons.timer}/><time>{clock_face(@left)}</time>
  </p>
}

// This rounds up, so that the countdown reaches 0:00 just as the time is up.
fn whole_seconds(left: Duration) -> Int { max(left.micros(), 0).ceil_div(1_000_000) }

fn clock_face(left: Duration) -> Text {
  total = whole_seconds(left)
  (hours, minutes, seconds) = (total / 3600, total / 60 % 60, (total % 60).zero_pad(2))
  if hours > 0 { "{hours}:{minutes.zero_pad(2)}:{seconds}" } else { "{minutes}:{seconds}" }
}

expect [24h, 1h + 5s, 3m, 59_001ms, 1ms, 0s, 0s - 2s].map(clock_face)
  == ["24:00:00", "1:00:05", "3:00", "1:00", "0:01", "0:00", "0:00"]
