// Stands in for the clocks of the device that shows a page.
import ../site/src/device_clock { DeviceClock }

// A device's clock that's ahead of the server's. One that drifts loses a second in every hundred.
// At `reset_at`, someone sets it forward by `reset_by`, and its uptime loses `slept`.
pub data WrongClock {
  ahead: Duration = 0s,
  drifts: Bool = false,
  reset_at: Moment = Moment.epoch(),
  reset_by: Duration = 0s,
  slept: Duration = 0s,
}

fn WrongClock.counted(self) -> Duration {
  passed = Clock.now() - Moment.epoch()
  if @drifts { passed - passed / 100 } else { passed }
}

pub WrongClock is DeviceClock {
  fn now(self) -> Moment {
    Moment.epoch() + @counted() + @ahead + if Clock.now() >= @reset_at { @reset_by } else { 0s }
  }

  fn uptime(self) -> Duration {
    @counted() - if Clock.now() >= @reset_at { @slept } else { 0s }
  }
}
