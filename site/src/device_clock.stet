// The clocks of the device that shows the page. It's a port so that a scene can set them wrong,
// since `move_clock` moves the server's clock and the page's together.
pub port DeviceClock {
  now() -> Moment

  // Nobody can set this one, but it may stand still while the device sleeps.
  uptime() -> Duration
}

pub data BrowserClock {}

pub BrowserClock is DeviceClock {
  fn now(self) -> Moment { Clock.now() }
  fn uptime(self) -> Duration { Duration.from_ms(Clock.monotonic_micros() / 1000) }
}
