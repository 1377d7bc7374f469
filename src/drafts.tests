// A typed word and its slice belong to one player, one turn and one strip.
import test_tabs
import server/scenarios { wait }
import ./bos_turn { BosTurn, after_toast, complaints, reports, word_field }
import ./main { play }
import ./screens { catch_up, marked, says }

with scenarios, test_tabs

fn BosTurn.go_round(self) {
  @cy.pass()
  @ann.pass()
  catch_up()
}

test "a word and its slice come back after a reload or Back, and are played with no complaint" {
  set_time_limit(2m)
  play(() => {
    game = after_toast(opens_at: 55s)
    has_slice = each(true, false)
    game.tab.type(word_field, "dough")
    if has_slice { game.pick_her() }
    game.wait_until(1m)
    if each(true, false) {
      game.tab.reload()
    } else {
      game.tab.click("How to play")
      game.tab.back()
    }

    expect game.tab.value(word_field) == "dough" and complaints(game.tab) == []
    expect game.tab.is_enabled(if has_slice { "Play for 3 points" } else { "Play the word" })
    game.wait_until(2m + 59s)
    expect game.strip() == "RASPBERRYTOASTDOUGH" and reports(game.tab, "DOUGH")
    expect game.ann.scores() == [0, if has_slice { 3 } else { 0 }, 0] and complaints(game.tab) == []
    game.go_round()
    expect game.tab.value(word_field) == "" and complaints(game.tab) == []
  })
}

test "after Back, neither a word nor its slice is there in a later turn" {
  set_time_limit(2m)
  play(() => {
    game = after_toast(opens_at: 2m + 45s)
    game.draft_dough()
    game.tab.click("How to play")
    wait(20s)
    game.go_round()
    game.tab.back()
    expect game.tab.value(word_field) == "" and marked(game.tab, "sliced") == ""
    game.wait_until(3m + 5s)
    expect game.strip() == "RASPBERRYTOAST" and says(game.tab, "Bo's time ran out.")
  })
}
