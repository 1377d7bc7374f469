// A Play that's held up on its way counts for the turn in which it was pressed, or not at all.
import test_tabs { css }
import server/scenarios { move_clock, wait }
import ./bos_turn { after_toast }
import ./main { play }
import ./scenes { three_friends }
import ./screens { at_table, catch_up, complaints, draft_toast, says, word_field }

with scenarios, test_tabs

const refusal = "That turn is already over. Your word wasn't played."

test "a Play that's pressed offline doesn't use up the next turn" {
  set_time_limit(2m)
  play(() => {
    game = after_toast()
    game.draft_dough()
    game.wait_until(2m + 50s)
    game.tab.set_network(:offline)
    game.tab.click("Play for 3 points")
    wait(15s)
    game.go_round()
    wait(5s)
    game.tab.set_network(:ok)
    wait(30s)
    expect game.ann.who_is_up() == "Bo" and game.strip() == "RASPBERRYTOAST"
    expect says(game.tab, refusal) and game.tab.value(word_field) == ""
  })
}

test "a Play that's pressed offline is played once if it arrives in time" {
  set_time_limit(2m)
  play(() => {
    game = after_toast()
    game.draft_dough()
    game.wait_until(2m + 50s)
    game.tab.set_network(:offline)
    game.tab.click("Play for 3 points")
    game.wait_until(2m + 53s)
    game.tab.set_network(:ok)
    wait(15s)
    expect game.strip() == "RASPBERRYTOASTDOUGH" and game.ann.scores() == [0, 3, 0]
    expect game.ann.who_is_up() == "Cy" and complaints(game.tab) == []
  })
}

test "with no clock, a Play for a turn that has been skipped doesn't use up the next" {
  play(() => {
    game = after_toast(:no_clock)
    move_clock(24h)
    catch_up()
    game.draft_dough()
    game.tab.set_network(:offline)
    game.tab.click("Play for 3 points")
    game.ann.skip()
    game.go_round()
    game.tab.set_network(:ok)
    wait(30s)
    expect game.ann.who_is_up() == "Bo" and game.strip() == "RASPBERRYTOAST"
    expect says(game.tab, refusal)
  })
}

test "a word is played once, whatever the network does, and isn't offered again" {
  play(() => {
    (ann, bo, cy) = three_friends()
    tab = at_table(ann)
    draft_toast(tab)
    tab.set_network(each(:lost_request(1), :lost_reply(1), :repeat(5s)))
    tab.click("Play for 3 points")
    wait(45s)
    expect ann.look().strip == "RASPBERRYTOAST" and tab.texts(css(".score"))[0] == "3"

    bo.add("DOUGH")
    cy.pass()
    catch_up()
    expect tab.value(word_field) == "" and not says(tab, "land elsewhere")
  })
}
