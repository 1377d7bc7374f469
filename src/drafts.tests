// A typed word and its slice belong to one player, one turn and one strip.
import test_tabs { css }
import server/scenarios { wait }
import ../share/recipe { TurnClock }
import ./account { sign_in_by_form }
import ./bos_turn { BosTurn, after_toast }
import ./main { play }
import ./scenes { Friend, hosted_by }
import ./screens { at_table, catch_up, complaints, marked, reports, says, slice_her, word_field }

with scenarios, test_tabs

test "a word and its slice come back after a reload or Back, and are played with no complaint" {
  set_time_limit(2m)
  play(() => {
    game = after_toast(opens_at: 55s)
    has_slice = each(true, false)
    game.tab.type(word_field, "dough")
    if has_slice { slice_her(game.tab) }
    game.wait_until(1m)
    if each(true, false) {
      game.tab.reload()
    } else {
      game.tab.click("How to play")
      game.tab.back()
    }

    expect game.tab.value(word_field) == "dough" and complaints(game.tab) == []
    expect game.tab.is_enabled(if has_slice { "Play for 3 points" } else { "Play the word" })
    game.wait_until(2m + 59s)
    expect game.strip() == "RASPBERRYTOASTDOUGH" and reports(game.tab, "DOUGH")
    expect game.ann.scores() == [0, if has_slice { 3 } else { 0 }, 0] and complaints(game.tab) == []
    game.go_round()
    catch_up()
    expect game.tab.value(word_field) == "" and complaints(game.tab) == []
  })
}

test "a slice that's half picked can be finished after a reload" {
  play(() => {
    game = after_toast()
    game.tab.type(word_field, "DOUGH")
    game.tab.click("H, row 4, column 2")
    game.tab.reload()
    expect says(game.tab, "Now press its last letter.")
    game.tab.click("R, row 4, column 4")
    game.tab.click("Play for 3 points")
    expect game.strip() == "RASPBERRYTOASTDOUGH" and game.ann.scores() == [0, 3, 0]
  })
}

test "after Back, neither a word nor its slice is there in a later turn" {
  set_time_limit(2m)
  play(() => {
    game = after_toast(opens_at: 2m + 45s)
    game.draft_dough()
    game.tab.click("How to play")
    wait(20s)
    game.go_round()
    catch_up()
    game.tab.back()
    expect game.tab.value(word_field) == "" and marked(game.tab, "sliced") == ""
    game.wait_until(3m + 5s)
    expect game.strip() == "RASPBERRYTOAST" and says(game.tab, "Bo's time ran out.")
  })
}

// The ways to leave a game's page and return to it.
type Trip = reload | back | back_after_reload | link | closed_tab

fn BosTurn.open_card(self, game_id: Str) {
  @tab.click("Games")
  @tab.click(css("a[href='/games/{game_id}']"))
}

fn BosTurn.leave(self, trip: Trip) {
  match trip {
    :reload => {}
    :back | :back_after_reload | :link => @tab.click("How to play")
    :closed_tab => @tab.close()
  }
}

fn BosTurn.finish(edit self, trip: Trip) {
  if trip is :reload | :back_after_reload { @tab.reload() }
  match trip {
    :reload => {}
    :back | :back_after_reload => @tab.back()
    :link => @open_card(@bo.game_id)
    :closed_tab => @tab = at_table(@bo)
  }

  catch_up()
}

// The word in the field, and the slice's letters on the tray.
fn BosTurn.shown(self) -> (Text, Text) { (@tab.value(word_field), marked(@tab, "sliced")) }

test "after any trip, a turn's form is just as it was left, and nothing is said to be lost" {
  set_time_limit(2m)
  play(() => {
    var game = after_toast(each(TurnClock.no_clock, :three_minutes))
    trip = each(Trip.all)
    game.draft_dough()
    game.leave(trip)
    game.cy.dispute(0, :word)
    game.finish(trip)
    expect game.shown() == ("DOUGH", "REH") and complaints(game.tab) == []

    game.tab.click("Clear")
    game.tab.type(word_field, "")
    game.leave(trip)
    game.finish(trip)
    expect game.shown() == ("", "") and complaints(game.tab) == []

    game.draft_dough()
    game.leave(trip)
    game.finish(trip)
    game.tab.click("Play for 3 points")
    game.go_round()
    catch_up()
    expect game.ann.scores() == [0, 3, 0] and game.shown().0 == "" and complaints(game.tab) == []
  })
}

test "after any trip that outlasts a turn, the next one's form is empty" {
  set_time_limit(2m)
  play(() => {
    var game = after_toast(each(TurnClock.no_clock, :three_minutes))
    trip = each(Trip.all)
    game.tab.type(word_field, "DOUGH")
    if each(true, false) { slice_her(game.tab) }
    game.leave(trip)
    game.bo.pass()
    game.go_round()
    catch_up()
    game.finish(trip)
    expect game.shown() == ("", "")
  })
}

test "a turn begins with an empty form, even if the page missed the turns in between" {
  play(() => {
    game = after_toast(each(TurnClock.no_clock, :three_minutes))
    game.draft_dough()
    game.tab.set_network(:offline)
    game.bo.pass()
    game.go_round()
    catch_up()
    expect game.shown() == ("DOUGH", "REH")
    game.tab.set_network(:ok)
    catch_up()
    expect says(game.tab, "Your turn") and says(game.tab, "Ann passed.")
    expect game.shown() == ("", "")
  })
}

// A second game like the first, without Cy. Returns Ann, who has just added TOAST to it.
fn BosTurn.start_twin(self) -> Friend {
  twin = hosted_by(@ann.client, "Twin", clock: :three_minutes)
  _ = twin.seat(@bo.client)
  twin.start()
  twin.add("TOAST")
  twin
}

test "each game keeps its own word, and only the open game's is played" {
  set_time_limit(2m)
  play(() => {
    game = after_toast()
    twin = game.start_twin()
    game.draft_dough()
    game.open_card(twin.game_id)
    expect game.shown() == ("", "")
    game.tab.type(word_field, "DATES")
    game.open_card(game.bo.game_id)
    expect game.shown() == ("DOUGH", "REH")

    twin.wait_until(twin.turn_began() + 3m + 5s)
    expect game.strip() == "RASPBERRYTOASTDOUGH" and game.ann.scores() == [0, 3, 0]
    expect twin.look().strip == "RASPBERRYTOAST" and twin.who_is_up() == "Ann"
  })
}

test "a word doesn't turn up in another game, another tab, or someone else's turn" {
  play(() => {
    game = after_toast()
    twin = game.start_twin()
    game.draft_dough()
    expect at_table(game.bo).value(word_field) == ""
    game.tab.visit("/games/{twin.game_id}")
    expect game.shown() == ("", "")
    game.tab.back()
    expect game.shown() == ("DOUGH", "REH")

    game.tab.click("Sign out")
    wait(3m + 5s)
    sign_in_by_form(game.tab, "Cy", "a-password")
    game.tab.visit("/games/{game.bo.game_id}")
    expect game.shown() == ("", "") and not says(game.tab, "DOUGH")
  })
}

test "signing out erases a word" {
  play(() => {
    game = after_toast()
    game.draft_dough()
    game.tab.click("Sign out")
    expect not game.tab.stored_keys(:device).any(key => key.starts_with("draft"))
    sign_in_by_form(game.tab, "Bo", "a-password")
    game.tab.visit("/games/{game.bo.game_id}")
    expect game.shown() == ("", "")
  })
}
