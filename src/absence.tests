import tasks
import test_tabs { css }
import server/scenarios { checkpoint, wait }
import ./game { started }
import ./league
import ./main { play }
import ./scenes { Friend, he, hosting, nearly_full, oar, three_friends }
import ./screens { at_table, catch_up, says }

with scenarios

test "a player who misses two turns in a row sits out, and the game ends without them"
    with test_tabs {
  play(() => {
    (ann, bo, cy) = three_friends(:three_minutes)
    ann.add("TOAST", oar)
    wait(3m + 5s)
    cy.add("DOUGH")
    ann.add("TEACUPS")
    expect ann.sitting_out() == []
    wait(3m + 5s)
    for friend in [copy ann, copy bo, copy cy] { expect friend.sitting_out() == ["Bo"] }

    cy.add("MARSHMALLOWS")
    ann.pass()
    expect ann.who_is_up() == "Cy"
    cy.add("GINGERBREADS")
    expect ann.winners() == ["Ann"] and ann.scores() == [3, 0, 0]
    for friend in [copy ann, copy bo, cy] {
      expect friend.client.send(Server.league.standings()).map(it => (it.name, it.played, it.wins))
        == [("Ann", 1, 1), ("Cy", 1, 0)]
    }

    expect says(bo.client.open_tab("/join/{ann.rematch().look().invitation}"), "3 minutes per turn")
  })
}

test "sitting out and coming back neither end nor restart another's turn" {
  play(() => {
    (ann, bo, _) = three_friends()
    ann.add("TOAST")
    for _ in 0..2 { bo.sit_out() }
    expect ann.who_is_up() == "Cy" and ann.sitting_out() == ["Bo"]
    wait(10h)
    for _ in 0..2 { bo.come_back() }
    expect ann.who_is_up() == "Cy" and ann.sitting_out() == []
    wait(14h + 1m)
    ann.skip()
    ann.add("DOUGH")
    expect ann.who_is_up() == "Bo"

    ann.sit_out()
    bo.dispute(1, :word)
    ann.settle(1, :word, :stands)

    di = ann.stranger()
    nowhere = Friend { ..di, game_id: "no-such-game" }
    refusal = "That game was called off, or you have no seat at it."
    for outsider in [di, nowhere] {
      expect outsider.sit_out() fails e and e.kind is :not_found and e.message == refusal
      expect outsider.come_back() fails e and e.kind is :not_found and e.message == refusal
      expect outsider.play_on() fails e and e.kind is :not_found and e.message == refusal
    }
  })
}

test "a player who is left alone waits a day for each turn, until someone comes back" {
  play(() => {
    ann = hosting("Ann", clock: :three_minutes)
    bo = ann.invite("Bo")
    ann.start()
    since = checkpoint()
    bo.sit_out()
    expect ann.who_is_up() == "Ann"
    ann.add("TOAST")
    expect ann.look().phase is :paused and ann.who_is_up() is none and ann.time_left() is none
    expect ann.add("DOUGH") fails e and e.message == "The game is paused."
    wait(23h + 59m)
    expect ann.play_on() fails e and e.message.contains("A pause has to last a day first.")
    wait(2m)
    expect bo.play_on() fails e and e.kind is :forbidden
    ann.play_on()
    ann.add("DOUGH")
    expect ann.look().phase is :paused

    wait(1h)
    bo.come_back()
    expect ann.who_is_up() == "Bo" and ann.time_left() is some(left) and 179s < left <= 3m
    wait(10s)
    expect since.outgoing_calls("MAIL").is_empty()
  })
}

test "a game that everyone has left pauses, until someone other than its last player is back" {
  play(() => {
    (ann, bo, cy) = three_friends(:three_minutes)
    wait(19m)
    expect ann.sitting_out() == ["Ann", "Bo", "Cy"] and ann.look().phase is :paused
    cy.come_back()
    expect ann.look().phase is :paused
    bo.come_back()
    expect ann.who_is_up() == "Bo"
    bo.pass()
    cy.pass()
    expect ann.who_is_up() == "Bo"
  })
}

test "skips count as missed turns, and only really coming back clears them" {
  play(() => {
    (ann, bo) = nearly_full(he)
    wait(24h)
    bo.skip()
    has_left = each(true, false)
    if has_left { ann.sit_out() }
    ann.come_back()
    bo.pass()
    wait(24h)
    bo.skip()
    expect ann.sitting_out() == if has_left { [] } else { ["Ann"] }
  })
}

test "nobody sits out or comes back before the start, or while the tray is full" {
  play(() => {
    (ann, bo) = nearly_full(he)
    bo.sit_out()
    ann.add("TEACUPS")
    expect ann.winners() == ["Bo"]
    for (friend, reason) in [
      (copy ann, "is full"),
      (bo, "is full"),
      (ann.rematch(), "hasn't started"),
    ] {
      expect friend.sit_out() fails e and e.message.contains(reason)
      expect friend.come_back() fails e and e.message.contains(reason)
    }

    expect ann.rematch().sitting_out() == []
  })
}

test "reopening a tray can begin a pause, whose day nothing restarts" {
  play(() => {
    (ann, bo) = nearly_full(he)
    bo.sit_out()
    ann.add("TEACUPS")
    wait(10h)
    bo.dispute(2, :word)
    ann.settle(2, :word, :struck)
    expect ann.look().phase is :paused

    wait(23h + 59m)
    expect ann.play_on() fails e and e.message.contains("too soon")
    ann.dispute(1, :word)
    ann.settle(1, :word, :struck)
    ann.sit_out()
    wait(2m)
    expect ann.play_on() fails e and e.message.contains("come back first")
    expect bo.skip() fails e and e.message.contains("paused")
    ann.come_back()
    ann.play_on()
    expect ann.who_is_up() == "Ann" and ann.look().strip == "RASPBERRYTOAST"
  })
}

test "sitting out just after time is up isn't a pass" {
  away = after_sitting_out(started(:taster, :three_minutes), "ann", Moment.epoch() + 3m)
  expect away.sitting_out.has("ann") and away.turn?.handover == :timeout
}

test "of those who race to end a pause, just one gets a turn" {
  play(() => {
    (ann, bo, cy) = three_friends(:three_minutes)
    bo.sit_out()
    cy.sit_out()
    ann.pass()
    wait(24h, jumps: 1)
    replies = simulate(only: [], () => tasks.map_index(3, i => match i {
      0 => ann.client.post_call(Server.absence.play_on(ann.game_id))
      1 => bo.client.post_call(Server.absence.come_back(bo.game_id))
      else => cy.client.post_call(Server.absence.come_back(cy.game_id))
    }))

    turn = ann.look().turn else panic("it has started")
    expect ann.sitting_out() == [] and turn.number == turn.passed_over + 1
    expect (ann.who_is_up() == "Ann") == (replies[0].status() == 200)
  })
}

// ## Through the page

test "a player sits out and comes back, and the others see it" with test_tabs {
  play(() => {
    (ann, bo, cy) = three_friends()
    ann.add("TOAST")
    (bos, cys) = (at_table(bo), at_table(cy))
    bos.set_network(each(:ok, :lost_reply(1), :repeat(5s)))
    bos.click("Sit out")
    wait(10s)
    expect cys.texts(css(".scoreboard div")) == ["Ann host", "Bo Sitting out", "Cy you"]
    expect says(cys, "Bo passed.") and says(bos, "You're sitting out.")

    cy.pass()
    ann.pass()
    catch_up()
    expect says(cys, "Your turn") and says(cys, "Ann passed.")
    bos.click("I'm back")
    catch_up()
    expect not says(cys, "Sitting out") and says(bos, "Cy's turn")
  })
}

test "a double click doesn't undo itself" with test_tabs {
  play(() => {
    (ann, bo, _) = three_friends()
    tab = at_table(bo)
    tab.double_click("Sit out")
    catch_up()
    expect ann.sitting_out() == ["Bo"]
    tab.double_click("I'm back")
    catch_up()
    expect ann.sitting_out() == []
  })
}

test "a pause is explained, and after a day only its last player is offered a turn" with test_tabs {
  play(() => {
    (ann, bo, cy) = three_friends(:three_minutes)
    for friend in [copy bo, cy] { friend.sit_out() }
    wait(3m + 5s)
    wait(23h + 59m)
    (anns, bos) = (at_table(ann), at_table(bo))
    expect says(anns, "You had the last turn") and says(bos, "Ann had the last turn")
    for tab in [anns, bos] {
      expect says(tab, "The game is paused") and says(tab, "Ann's time ran out.")
      expect tab.count(css(".countdown")) == 0 and not tab.is_visible("Play on")
    }

    wait(2m)
    expect not bos.is_visible("Play on")
    anns.click("Play on")
    expect says(anns, "Your turn") and anns.texts(css(".countdown")) == ["3:00"]
  })
}
