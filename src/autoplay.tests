// A page plays its player's typed word when their time runs short.
import test_tabs { css }
import server/scenarios { wait }
import ../site/src/device_clock { DeviceClock }
import ./bos_turn { after_toast }
import ./main { play }
import ./scenes { her, hosting, three_friends }
import ./screens { at_table, catch_up, complaints, forecast, reports, says, slice_her, word_field }
import ./wrong_clock { WrongClock }

with scenarios, test_tabs

test "at 0:03 a typed word is played with its slice, even on a wrong clock"
    with DeviceClock = WrongClock { ahead: each(0s, 10m, -10m) } {
  set_time_limit(2m)
  play(() => {
    game = after_toast()
    game.tab.type(word_field, "dough")
    slice_her(game.tab)
    game.wait_until(2m + 56s + 900ms)
    expect game.ann.who_is_up() == "Bo" and game.strip() == "RASPBERRYTOAST"
    expect forecast(game.tab) == ["If time runs short, DOUGH will be played."]
    expect not reports(game.tab, "DOUGH")

    game.wait_until(2m + 57s + 500ms)
    expect game.strip() == "RASPBERRYTOASTDOUGH" and game.ann.scores() == [0, 3, 0]
    expect reports(game.tab, "DOUGH")
    wait(8s)
    expect game.ann.who_is_up() == "Cy" and complaints(game.tab) == []
    for tab in [copy game.tab, at_table(game.ann), at_table(game.cy)] {
      expect not says(tab, "time ran out")
    }
  })
}

test "a hidden tab plays its word too" {
  set_time_limit(2m)
  play(() => {
    game = after_toast()
    game.draft_dough()
    game.wait_until(30s)
    game.tab.hide()
    game.wait_until(2m + 55s)
    expect game.strip() == "RASPBERRYTOAST"
    game.wait_until(2m + 59s)
    expect game.strip() == "RASPBERRYTOASTDOUGH" and game.ann.scores() == [0, 3, 0]
  })
}

test "a slice that's half picked, or would be refused, is left out" {
  set_time_limit(2m)
  play(() => {
    game = after_toast()
    word = each("DOUGH", "DOUG")
    game.tab.type(word_field, "DOUGH")
    if word == "DOUGH" {
      game.tab.click("H, row 4, column 2")
    } else {
      slice_her(game.tab)
      game.tab.type(word_field, word)
    }

    game.wait_until(2m + 59s)
    expect game.strip() == "RASPBERRYTOAST{word}" and game.ann.scores() == [0, 0, 0]
    expect game.ann.look().plays[1].slice is none
  })
}

test "an unanswered question doesn't stop the word, and closes" {
  set_time_limit(2m)
  play(() => {
    game = after_toast()
    (button, question) =
      each(("Play the word", "Play DOUGH without a slice?"), ("Pass", "Pass your turn?"))
    game.tab.type(word_field, "DOUGH")
    game.tab.click(button)
    game.wait_until(2m + 55s)
    expect says(game.tab, question)
    game.wait_until(2m + 59s)
    expect game.strip() == "RASPBERRYTOASTDOUGH" and game.ann.who_is_up() == "Cy"
    expect not says(game.tab, question) and complaints(game.tab) == []
  })
}

test "with no word to play, the question about passing can still be answered" {
  set_time_limit(2m)
  play(() => {
    game = after_toast()
    game.tab.click("Pass")
    game.wait_until(2m + 59s)
    game.tab.click("Pass my turn")
    expect says(game.tab, "Bo passed.")
  })
}

test "with no word in the field at 0:03, nothing is sent and the turn runs out" {
  set_time_limit(2m)
  play(() => {
    game = after_toast()
    game.tab.type(word_field, "DOUGH")
    typed = each("D", "DO UGH", "")
    game.tab.type(word_field, typed)
    expect forecast(game.tab) == []
    game.wait_until(2m + 58s)

    // This would be half of a longer word, so it's too late to be played without asking.
    if typed == "D" { game.tab.type(word_field, "DO") }
    expect forecast(game.tab) == []
    game.wait_until(3m + 5s)
    expect game.strip() == "RASPBERRYTOAST" and game.ann.who_is_up() == "Cy"
    expect says(game.tab, "Bo's time ran out.") and not says(game.tab, "couldn't play")
  })
}

test "a turn that's played for someone isn't a missed one" {
  set_time_limit(2m)
  play(() => {
    game = after_toast()
    for round, typed in ["", "DOUGH", ""] {
      catch_up()
      expect reports(game.tab, "DOUGH") == (round == 2)
      if typed != "" { game.tab.type(word_field, typed) }
      game.wait_until(3m + 5s)
      expect reports(game.tab, "DOUGH") == (round == 1)
      game.go_round()
    }

    expect game.strip() == "RASPBERRYTOASTDOUGH" and game.ann.sitting_out() == []
  })
}

test "of two devices with a word each, just one plays it" {
  set_time_limit(2m)
  play(() => {
    game = after_toast()
    phone = game.bo.client.open_tab("/games/{game.bo.game_id}", browser: "phone")
    game.tab.type(word_field, "DOUGH")
    phone.type(word_field, "DATES")
    game.wait_until(3m + 5s)
    expect ["RASPBERRYTOASTDOUGH", "RASPBERRYTOASTDATES"].has(game.strip())
    expect reports(game.tab, "") == game.strip().ends_with("DOUGH")
    expect reports(phone, "") == game.strip().ends_with("DATES")
    expect game.ann.who_is_up() == "Cy"
  })
}

test "a word that couldn't be sent in time isn't played in a later turn" {
  set_time_limit(2m)
  play(() => {
    game = after_toast()
    game.tab.type(word_field, "DOUGH")
    game.wait_until(2m + 50s)
    game.tab.set_network(:offline)
    wait(20s)
    expect says(game.tab, "Playing DOUGH")
    expect complaints(game.tab).any(text => text.contains("couldn't be brought up to date"))

    // If Bo is up again before he's back, his page is still trying to send the word.
    is_back_first = each(true, false)
    if is_back_first {
      game.tab.set_network(:ok)
      wait(10s)
      expect says(game.tab, "Bo's time ran out.")
    }

    expect game.ann.who_is_up() == "Cy"
    game.go_round()
    game.tab.set_network(:ok)
    catch_up()
    expect complaints(game.tab) is [apology]
      and apology.contains("this page couldn't play DOUGH. That turn is already over.")
    expect game.ann.who_is_up() == "Bo" and game.tab.value(word_field) == ""
    expect not reports(game.tab, "DOUGH")
    game.wait_until(3m + 5s)
    expect game.strip() == "RASPBERRYTOAST"
  })
}

test "a page that first hears of its player's next turn at 0:02 sends nothing from the last" {
  set_time_limit(2m)
  play(() => {
    game = after_toast(opens_at: 2m + 50s)
    game.wait_until(2m + 58s)
    game.tab.type(word_field, "DOUGH")
    game.tab.hide()
    game.tab.set_network(:offline)
    wait(7s)
    game.go_round()
    game.wait_until(2m + 57s + 500ms)
    game.tab.set_network(:ok)
    game.tab.show()
    game.wait_until(2m + 59s)
    expect game.tab.value(word_field) == "" and not says(game.tab, "couldn't play")
    expect game.tab.texts(css(".countdown")) == ["0:01"]
  })
}

// By this device's own clock, the turn begins with ten seconds left.
test "a word that a reload puts back is played, but not before the clocks have been compared"
    with DeviceClock = WrongClock { ahead: 2m + 50s } {
  set_time_limit(2m)
  play(() => {
    game = after_toast()
    game.tab.type(word_field, "DOUGH")
    game.tab.set_network(:lost_request(1000), only: "server_time")
    game.tab.reload()
    wait(20s)
    expect game.tab.texts(css(".countdown")) == ["0:00"]
    game.tab.set_network(:ok)
    game.wait_until(2m + 55s)
    expect game.ann.who_is_up() == "Bo"
    game.wait_until(2m + 59s)
    expect game.strip() == "RASPBERRYTOASTDOUGH"
  })
}

test "after a late peeling, a new word waits for the restarted clock, and has no slice" {
  set_time_limit(2m)
  play(() => {
    game = after_toast()
    game.draft_dough()
    game.cy.dispute(0, :word)
    game.wait_until(2m + 56s)
    game.ann.settle(0, :word, :struck)
    catch_up()
    game.tab.type(word_field, "DOUGHS")
    game.wait_until(2m + 55s)
    expect game.strip() == "RASPBERRY"
    game.wait_until(2m + 59s)
    expect game.strip() == "RASPBERRYDOUGHS" and game.ann.scores() == [0, 0, 0]
  })
}

test "the word is played once, whatever the network does" {
  set_time_limit(2m)
  play(() => {
    game = after_toast()
    game.tab.type(word_field, "DOUGH")
    game.tab.set_network(each(:lost_request(1), :lost_reply(1), :late_reply(5s), :repeat(5s)))
    game.wait_until(3m + 15s)
    expect game.strip() == "RASPBERRYTOASTDOUGH" and game.ann.who_is_up() == "Cy"
    expect reports(game.tab, "DOUGH") and complaints(game.tab) == []
  })
}

test "nothing is sent on top of a word or a pass that's on its way" {
  set_time_limit(2m)
  play(() => {
    game = after_toast()
    (button, answer, added) =
      each(("Play the word", "Play it anyway", "DOUGH"), ("Pass", "Pass my turn", ""))
    game.tab.type(word_field, "DOUGH")
    game.tab.click(button)
    game.wait_until(2m + 56s)
    game.tab.set_network(:offline)
    game.tab.click(answer)
    game.wait_until(2m + 58s)
    expect not says(game.tab, "Playing DOUGH")
    game.tab.set_network(:ok)
    wait(9s)
    expect game.strip() == "RASPBERRYTOAST{added}" and complaints(game.tab) == []
  })
}

test "a day's clock plays a word too, even if the device's has drifted"
    with DeviceClock = WrongClock { drifts: each(false, true) } {
  set_time_limit(2m)
  play(() => {
    game = after_toast(:one_day, opens_at: 23h + 50m)
    game.tab.type(word_field, "DOUGH")
    game.wait_until(24h - 5s)
    expect game.strip() == "RASPBERRYTOAST"
    game.wait_until(24h - 1s)
    expect game.strip() == "RASPBERRYTOASTDOUGH"
  })
}

test "with no clock, a typed word waits" {
  set_time_limit(2m)
  play(() => {
    game = after_toast(:no_clock)
    game.tab.type(word_field, "DOUGH")
    expect forecast(game.tab) == []
    wait(48h, jumps: 10)
    expect game.ann.who_is_up() == "Bo" and game.strip() == "RASPBERRYTOAST"
    expect game.tab.value(word_field) == "DOUGH" and not says(game.tab, "couldn't play")
  })
}

test "a word that fills the tray is trimmed, and its player is told beside the result" {
  set_time_limit(2m)
  play(() => {
    game = after_toast()
    for friend in [copy game.bo, copy game.cy] { friend.add("MARSHMALLOWS") }
    game.ann.add("CRUMPETS")
    catch_up()
    game.tab.type(word_field, "DOUGH")
    game.wait_until(2m + 59s)
    expect game.strip().ends_with("CRUMPETSDOU") and says(game.tab, "share the win")
    expect reports(game.tab, "DOUGH")
  })
}

test "once a game has had its 200 words, the page says why it couldn't play another" {
  set_time_limit(2m)
  play(() => {
    ann = hosting("Ann", :banquet, :three_minutes)
    friends = [copy ann, ann.invite("Bo")]
    ann.start()
    for number in 0..200 {
      friends[number % 2].add("OX")
      friends[(number + 1) % 2].dispute(number, :word)
      ann.settle(number, :word, :struck)
    }

    (began, tab) = (ann.turn_began(), at_table(ann))
    tab.type(word_field, "DOUGH")
    ann.wait_until(began + 2m + 59s)
    expect says(
      tab,
      "Time ran short, but this page couldn't play DOUGH. A game can't have more than 200 words, counting those peeled off.",
    )
    ann.wait_until(began + 3m + 5s)
    expect ann.look().strip == "RASPBERRY" and ann.who_is_up() == "Bo"
  })
}

// ## What the server accepts

test "a word that's played for someone is an ordinary turn, and only the one that it was typed for" {
  play(() => {
    (ann, bo, cy) = three_friends(:three_minutes)
    ann.add("TOAST")
    expect cy.autoplay(1, "DOUGH") fails e and e.message == "It isn't your turn."
    for friend in [copy bo, copy cy, copy ann] { friend.pass() }
    expect bo.autoplay(1, "DOUGH") fails e
      and e.message == "That turn is already over. Your word wasn't played."

    bo.autoplay(4, "DOUGH", her)
    expect ann.scores() == [0, 3, 0] and ann.who_is_up() == "Cy"

    // It isn't played again, even once it has been peeled off and Bo is up.
    cy.dispute(1, :word)
    ann.settle(1, :word, :struck)
    for friend in [cy, copy ann] { friend.pass() }
    expect bo.autoplay(4, "DOUGH") fails e
      and e.message == "That turn is already over. Your word wasn't played."
    expect ann.look().strip == "RASPBERRYTOAST" and ann.who_is_up() == "Bo"
  })
}

test "with no clock, the server plays no word for anyone" {
  play(() => {
    (ann, _, _) = three_friends()
    expect ann.autoplay(0, "TOAST") fails e and e.message.contains("no clock")
    expect ann.look().strip == "RASPBERRY" and ann.who_is_up() == "Ann"
  })
}
