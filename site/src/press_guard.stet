// When a turn's form goes, other controls take its place, under a hand that may be on its way to
// it.
import ./countdown { turn_timer }

const time_to_react = 1s

// `form_turn` is the number of the turn whose form is showing, if any is.
pub helper press_guard(form_turn: Int?, timer: turn_timer) {
  var expected_form = form_turn  // The one that the player may think is showing.

  pub live is_on = @expected_form is not none and @expected_form != form_turn

  // A player who is racing the clock doesn't expect the form to go before the deadline.
  task catch_up {
    run while @expected_form != form_turn

    time_to_race = if timer.is_last_call and timer.left is some(left) { left } else { 0s }
    if @is_on { await sleep(time_to_race + time_to_react) }
    @expected_form = form_turn
  }
}

// The panels beside the tray, which take no presses while the guard is on.
pub view GuardedPanels(guard: press_guard, children: view()) {
  <fieldset class="panels" role="none" disabled={guard.is_on}>children()</fieldset>
}
