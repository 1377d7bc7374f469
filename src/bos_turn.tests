// The turn that the scenes about a typed word begin with, and shorthand for what happens in it.
import test_tabs { BrowserTab }
import server/scenarios { wait }
import ../share/recipe { TurnClock }
import ./scenes { Friend, three_friends }
import ./screens { at_table, catch_up, slice_her, word_field }

// Ann has just added TOAST, so Bo is up, and `tab` is his page.
pub data BosTurn { ann: Friend, bo: Friend, cy: Friend, tab: BrowserTab }

// Waiting with an open tab takes real time, so a scene may have his page open once the turn has
// lasted `opens_at`. One that has a WrongClock change in mid-turn says when the turn `begins`.
pub fn after_toast(
  clock: TurnClock = :three_minutes,
  opens_at: Duration = 0s,
  begins: Moment? = none,
) -> BosTurn {
  (ann, bo, cy) = three_friends(clock)
  if begins is some(moment) { ann.wait_until(moment) }
  ann.add("TOAST")
  wait(opens_at)
  BosTurn { tab: at_table(bo), ann, bo, cy }
}

// Waits until the present turn has lasted this long, by the server's clock.
pub fn BosTurn.wait_until(self, time: Duration) { @ann.wait_until(@ann.turn_began() + time) }

pub fn BosTurn.strip(self) -> Text { @ann.look().strip }

pub fn BosTurn.draft_dough(self) {
  @tab.type(word_field, "DOUGH")
  slice_her(@tab)
}

// Once Bo's turn is over, Cy and Ann pass, so that he's up again.
pub fn BosTurn.go_round(self) {
  @cy.pass()
  @ann.pass()
}

pub fn BosTurn.peel_toast(self) {
  @cy.dispute(0, :word)
  @ann.settle(0, :word, :struck)
}
