// A typed word and its slice belong to one player, one turn and one strip.
import test_tabs { css }
import server/scenarios { wait }
import ../share/recipe { TurnClock }
import ./account { sign_in_by_form }
import ./bos_turn { BosTurn, after_toast }
import ./main { play }
import ./scenes { Friend, hosted_by, three_friends }
import ./screens {
  at_table, catch_up, complaints, drawn_rows, forecast, marked, reports, says, slice_her, slice_oar,
  word_field,
}

with scenarios, test_tabs

test "a word and its slice come back after a reload or Back, and are played with no complaint" {
  set_time_limit(2m)
  play(() => {
    game = after_toast(opens_at: 55s)
    has_slice = each(true, false)
    game.tab.type(word_field, "dough")
    if has_slice { slice_her(game.tab) }
    game.wait_until(1m)
    if each(true, false) {
      game.tab.reload()
    } else {
      game.tab.click("How to play")
      game.tab.back()
    }

    expect game.tab.value(word_field) == "dough" and complaints(game.tab) == []
    expect game.tab.is_enabled(if has_slice { "Play for 3 points" } else { "Play the word" })
    game.wait_until(2m + 59s)
    expect game.strip() == "RASPBERRYTOASTDOUGH" and reports(game.tab, "DOUGH")
    expect game.ann.scores() == [0, if has_slice { 3 } else { 0 }, 0] and complaints(game.tab) == []
    game.go_round()
    catch_up()
    expect game.tab.value(word_field) == "" and complaints(game.tab) == []
  })
}

test "a slice that's half picked can be finished after a reload" {
  play(() => {
    game = after_toast()
    game.tab.type(word_field, "DOUGH")
    game.tab.click("H, row 4, column 2")
    game.tab.reload()
    expect says(game.tab, "Now press its last letter.")
    game.tab.click("R, row 4, column 4")
    game.tab.click("Play for 3 points")
    expect game.strip() == "RASPBERRYTOASTDOUGH" and game.ann.scores() == [0, 3, 0]
  })
}

test "after Back, neither a word nor its slice is there in a later turn" {
  set_time_limit(2m)
  play(() => {
    game = after_toast(opens_at: 2m + 45s)
    game.draft_dough()
    game.tab.click("How to play")
    wait(20s)
    game.go_round()
    catch_up()
    game.tab.back()
    expect game.tab.value(word_field) == "" and marked(game.tab, "sliced") == ""
    game.wait_until(3m + 5s)
    expect game.strip() == "RASPBERRYTOAST" and says(game.tab, "Bo's time ran out.")
  })
}

// The ways to leave a game's page and return to it.
type Trip = reload | back | back_from_league | back_after_reload | link | closed_tab

fn BosTurn.open_card(self, game_id: Str) {
  @tab.click("Games")
  @tab.click(css("a[href='/games/{game_id}']"))
}

fn BosTurn.leave(self, trip: Trip) {
  match trip {
    :reload => {}
    :back | :back_after_reload | :link => @tab.click("How to play")
    :back_from_league => @tab.click("League")
    :closed_tab => @tab.close()
  }
}

fn BosTurn.finish(edit self, trip: Trip) {
  if trip is :reload | :back_after_reload { @tab.reload() }
  match trip {
    :reload => {}
    :back | :back_from_league | :back_after_reload => @tab.back()
    :link => @open_card(@bo.game_id)
    :closed_tab => @tab = at_table(@bo)
  }

  catch_up()
}

// The word in the field, and the slice's letters on the tray.
fn BosTurn.shown(self) -> (Text, Text) { (@tab.value(word_field), marked(@tab, "sliced")) }

test "after any trip, a turn's form is just as it was left, and nothing is said to be lost" {
  set_time_limit(2m)
  play(() => {
    var game = after_toast(each(TurnClock.no_clock, :three_minutes))
    trip = each(Trip.all)
    game.draft_dough()
    game.leave(trip)
    game.cy.dispute(0, :word)
    game.finish(trip)
    expect game.shown() == ("DOUGH", "REH") and complaints(game.tab) == []

    game.tab.click("Clear")
    game.tab.type(word_field, "")
    game.leave(trip)
    game.finish(trip)
    expect game.shown() == ("", "") and complaints(game.tab) == []

    game.draft_dough()
    game.leave(trip)
    game.finish(trip)
    game.tab.click("Play for 3 points")
    game.go_round()
    catch_up()
    expect game.ann.scores() == [0, 3, 0] and game.shown().0 == "" and complaints(game.tab) == []
  })
}

test "after any trip that outlasts a turn, the next one's form is empty, and nothing is played" {
  set_time_limit(2m)
  play(() => {
    clock = each(TurnClock.no_clock, :three_minutes)
    var game = after_toast(clock)
    trip = each(Trip.all)
    game.tab.type(word_field, "DOUGH")
    if each(true, false) { slice_her(game.tab) }
    game.leave(trip)
    game.bo.pass()
    game.go_round()
    catch_up()
    game.finish(trip)
    expect game.shown() == ("", "")
    if clock is :no_clock { return }

    game.wait_until(3m + 5s)
    expect game.strip() == "RASPBERRYTOAST" and says(game.tab, "Bo's time ran out.")
  })
}

test "a turn begins with an empty form, even if the page missed the turns in between" {
  play(() => {
    game = after_toast(each(TurnClock.no_clock, :three_minutes))
    game.draft_dough()
    game.tab.set_network(:offline)
    game.bo.pass()
    game.go_round()
    catch_up()
    expect game.shown() == ("DOUGH", "REH")
    game.tab.set_network(:ok)
    catch_up()
    expect says(game.tab, "Your turn") and says(game.tab, "Ann passed.")
    expect game.shown() == ("", "")
  })
}

// A second game like the first, without Cy. Returns Ann, who has just added TOAST to it.
fn BosTurn.start_twin(self) -> Friend {
  twin = hosted_by(@ann.client, "Twin", clock: :three_minutes)
  _ = twin.seat(@bo.client)
  twin.start()
  twin.add("TOAST")
  twin
}

test "each game keeps its own word, and only the open game's is played" {
  set_time_limit(2m)
  play(() => {
    game = after_toast()
    twin = game.start_twin()
    game.draft_dough()
    game.open_card(twin.game_id)
    expect game.shown() == ("", "")
    game.tab.type(word_field, "DATES")
    game.open_card(game.bo.game_id)
    expect game.shown() == ("DOUGH", "REH")

    twin.wait_until(twin.turn_began() + 3m + 5s)
    expect game.strip() == "RASPBERRYTOASTDOUGH" and game.ann.scores() == [0, 3, 0]
    expect twin.look().strip == "RASPBERRYTOAST" and twin.who_is_up() == "Ann"
  })
}

test "a word doesn't turn up in another game, another tab, or someone else's turn" {
  play(() => {
    game = after_toast()
    twin = game.start_twin()
    game.draft_dough()
    expect at_table(game.bo).value(word_field) == ""
    game.tab.visit("/games/{twin.game_id}")
    expect game.shown() == ("", "")
    game.tab.back()
    expect game.shown() == ("DOUGH", "REH")

    game.tab.click("Sign out")
    wait(3m + 5s)
    sign_in_by_form(game.tab, "Cy", "a-password")
    game.tab.visit("/games/{game.bo.game_id}")
    expect game.shown() == ("", "") and not says(game.tab, "DOUGH")
  })
}

test "signing out erases a word" {
  play(() => {
    game = after_toast()
    game.draft_dough()
    game.tab.click("Sign out")
    expect not game.tab.stored_keys(:device).any(key => key.starts_with("draft"))
    sign_in_by_form(game.tab, "Bo", "a-password")
    game.tab.visit("/games/{game.bo.game_id}")
    expect game.shown() == ("", "")
  })
}

// ## After a peeling, a page only plays the word once its player has seen the new strip

fn BosTurn.is_warned(self) -> Bool { says(@tab, "The strip has changed") }

test "when the strip changes under a draft, its slice is dropped and its player is warned" {
  play(() => {
    (ann, bo, _) = three_friends()
    ann.add("TOAST")
    bo.dispute(0, :word)
    tab = at_table(bo)
    tab.type(word_field, "dough")
    slice_her(tab)

    is_already_sent = each(false, true)
    if is_already_sent {
      tab.set_network(:late_request(2s))
      tab.click("Play for 3 points")
    }

    ann.settle(0, :word, :struck)
    wait(10s)
    expect says(tab, "Your word wasn't played.") == is_already_sent
    expect says(tab, "your letters now land elsewhere") and tab.value(word_field) == "dough"
    expect marked(tab, "sliced") == "" and drawn_rows(tab, 3)[2] == "..RRYD."
    expect bo.look().strip == "RASPBERRY"
  })
}

type Whereabouts = watching | offline | reading | reloads_before | reloads_after

test "after a peeling, a word stays in its field with a warning, and isn't played" {
  set_time_limit(2m)
  play(() => {
    game = after_toast()
    (began, whereabouts) = (game.ann.turn_began(), each(Whereabouts.all))
    game.draft_dough()
    game.cy.dispute(0, :word)
    game.ann.wait_until(began + 20s)
    match whereabouts {
      :offline => game.tab.set_network(:offline)
      :reading => game.tab.click("How to play")
      :reloads_before => game.tab.reload()
      :watching | :reloads_after => {}
    }

    game.ann.wait_until(began + 30s)
    game.ann.settle(0, :word, :struck)
    game.ann.wait_until(began + 40s)
    match whereabouts {
      :offline => game.tab.set_network(:ok)
      :reading => game.tab.back()
      :reloads_after => game.tab.reload()
      :watching | :reloads_before => {}
    }

    game.ann.wait_until(began + 45s)
    expect game.tab.value(word_field) == "DOUGH" and game.is_warned() and forecast(game.tab) == []
    game.ann.wait_until(began + 3m + 35s)
    expect game.strip() == "RASPBERRY" and game.ann.who_is_up() == "Cy"
    expect says(game.tab, "Bo's time ran out.")
  })
}

type Sequel = new_word | new_slice | toast_stands

test "a word is played once it's changed or sliced on the new tray, or if nothing was peeled" {
  set_time_limit(2m)
  play(() => {
    game = after_toast()
    sequel = each(Sequel.all)
    game.draft_dough()
    game.cy.dispute(0, :word)
    game.wait_until(30s)
    game.ann.settle(0, :word, if sequel is :toast_stands { :stands } else { :struck })
    catch_up()
    (word, strip, points) = match sequel {
      :new_word => ("DATES", "RASPBERRYDATES", 0)
      :new_slice => ("DOUGH", "RASPBERRYDOUGH", 3)
      :toast_stands => ("DOUGH", "RASPBERRYTOASTDOUGH", 3)
    }

    if sequel is :new_word { game.tab.type(word_field, word) }
    if sequel is :new_slice { slice_oar(game.tab) }

    expect forecast(game.tab) == ["If time runs short, {word} will be played."]
    game.wait_until(2m + 59s)
    expect game.strip() == strip and game.ann.scores() == [0, points, 0]
  })
}

test "Play still plays a word that was written before a peeling" {
  play(() => {
    game = after_toast()
    game.draft_dough()
    game.peel_toast()
    catch_up()
    game.tab.click("Play the word")
    game.tab.click("Play it anyway")
    expect game.strip() == "RASPBERRYDOUGH"
  })
}

test "a word only counts as written again once its letters change" {
  play(() => {
    game = after_toast()
    game.draft_dough()
    game.peel_toast()
    catch_up()
    game.tab.hover("O, row 4, column 6")
    game.tab.press_in(word_field, "space")
    game.tab.click("Play the word")
    game.tab.click("Keep looking")
    game.tab.reload()
    expect game.is_warned() and forecast(game.tab) == []

    game.tab.type(word_field, "DOUGH")
    game.tab.reload()
    expect not game.is_warned()
    expect forecast(game.tab) == ["If time runs short, DOUGH will be played."]
  })
}

test "dragging a slice on the new tray ends the warning too" {
  play(() => {
    game = after_toast()
    game.draft_dough()
    game.peel_toast()
    catch_up()
    expect game.is_warned()
    game.tab.drag("O, row 4, column 6", "R, row 4, column 4")
    expect not game.is_warned() and game.tab.is_enabled("Play for 3 points")
  })
}
