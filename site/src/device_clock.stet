// The clock of the device that shows the page. It's a port so that a scene can set it wrong, since
// `move_clock` moves the server's clock and the page's together.
pub port DeviceClock {
  now() -> Moment
}

pub data BrowserClock {}

pub BrowserClock is DeviceClock {
  fn now(self) -> Moment { Clock.now() }
}
