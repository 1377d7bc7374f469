// How long the present turn has left.
import icons { Icon }
import tab
import ../../src/games

pub view Countdown(deadline: Moment) {
  var lag = 0s  // How far this device's clock is behind the server's.
  var left = deadline - Clock.now()

  task compare_clocks {
    run while tab.visible
    restart on deadline

    // If the server is out of reach, the page says so already, and the last answer will do.
    server_time = await Server.games.server_time() catch _ { return }
    @lag = server_time - Clock.now()
  }

  task tick {
    restart on deadline, @lag

    loop {
      @left = deadline - Clock.now() - @lag
      if @left <= 0s { return }
      await sleep(@left - 1s * (whole_seconds(@left) - 1))
    }
  }

  <p class="countdown" class.danger={@left <= 30s} role="timer" aria-label="Time left in this turn">
    <Icon name={icons.timer}/><time>{clock_face(@left)}</time>
  </p>
}

// This rounds up, so that the countdown reaches 0:00 just as the time is up.
fn whole_seconds(left: Duration) -> Int { max(left.micros(), 0).ceil_div(1_000_000) }

fn clock_face(left: Duration) -> Text {
  total = whole_seconds(left)
  (hours, minutes, seconds) = (total / 3600, total / 60 % 60, (total % 60).zero_pad(2))
  if hours > 0 { "{hours}:{minutes.zero_pad(2)}:{seconds}" } else { "{minutes}:{seconds}" }
}

expect [24h, 1h + 5s, 3m, 59_001ms, 1ms, 0s, 0s - 2s].map(clock_face)
  == ["24:00:00", "1:00:05", "3:00", "1:00", "0:01", "0:00", "0:00"]
