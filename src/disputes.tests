import tasks
import test_tabs { css }
import server/scenarios { wait }
import ./main { play }
import ./scenes { errs, he, her, hosting, nearly_full, oar, three_friends }
import ./screens { at_table, catch_up, marked, says }
import ./lobby
import ./games

with scenarios

test "a disputed slice counts until it's struck out, and its word stays" {
  play(() => {
    (ann, bo, cy) = three_friends()
    ann.add("TOAST", oar)
    bo.add("DOUGH", he)
    cy.dispute(0, :slice)
    cy.dispute(1, :slice)
    expect cy.scores() == [3, 2, 0]
    ann.settle(0, :slice, :stands)
    ann.settle(1, :slice, :struck)
    expect cy.scores() == [3, 0, 0] and cy.look().strip == "RASPBERRYTOASTDOUGH"
  })
}

test "a struck word is peeled off the end, and a word that was written after it is refused" {
  play(() => {
    (ann, bo, cy) = three_friends()
    ann.add("TOAST", oar)
    bo.add("DOUGH", he)
    written = cy.write("TEA")
    ann.dispute(1, :word)
    ann.settle(1, :word, :struck)
    expect cy.client.send(Server.turns.add_word(cy.game_id, written)) fails e
      and e.message.contains("would land elsewhere")
    cy.add("TEA")
    expect cy.scores() == [3, 0, 0] and cy.look().strip == "RASPBERRYTOASTTEA"
  })
}

test "a struck word that others follow scores nothing, but no letter moves" {
  play(() => {
    (ann, bo, cy) = three_friends()
    ann.add("TOAST", oar)
    cy.dispute(0, :word)
    bo.add("DOUGH", he)
    ann.settle(0, :word, :struck)
    expect cy.scores() == [0, 2, 0] and cy.look().strip == "RASPBERRYTOASTDOUGH"
  })
}

test "peeling one word off leaves the one before it at the end" {
  play(() => {
    (ann, bo, cy) = three_friends()
    ann.add("TOAST")
    bo.add("DOUGH")
    for number in [1, 0] {
      cy.dispute(number, :word)
      ann.settle(number, :word, :struck)
    }

    expect cy.look().strip == "RASPBERRY" and cy.who_is_up() == "Cy"
  })
}

test "a word that was struck out midway keeps its letters, even once it's at the end" {
  play(() => {
    (ann, bo, cy) = three_friends()
    ann.add("TOAST")
    bo.add("DOUGH")
    for number in [0, 1] {
      cy.dispute(number, :word)
      ann.settle(number, :word, :struck)
    }

    expect cy.look().strip == "RASPBERRYTOAST"
  })
}

test "peeling a word off gives the next player a whole day again" {
  play(() => {
    (ann, _, cy) = three_friends()
    ann.add("TOAST")
    cy.dispute(0, :word)
    wait(25h)
    ann.settle(0, :word, :struck)
    expect cy.skip() fails e and e.kind is :forbidden
  })
}

test "a host who peels a word off has to wait a day from then to skip" {
  play(() => {
    (ann, _, cy) = three_friends()
    ann.add("TOAST")
    cy.dispute(0, :word)
    wait(20h)
    ann.settle(0, :word, :struck)
    wait(5h)
    expect ann.skip() fails e and e.kind is :forbidden
    wait(19h + 1m)
    ann.skip()
    expect ann.who_is_up() == "Cy"
  })
}

test "a player can dispute only what someone else has played, and only once" {
  play(() => {
    (ann, bo, cy) = three_friends()
    ann.add("TOAST")
    expect ann.dispute(0, :word) fails e and e.message == "You can't dispute your own turn."
    expect bo.dispute(0, :slice) fails e and e.message == "No slice was claimed on that turn."
    for number in [-1, 1] {
      expect bo.dispute(number, :word) fails e and e.kind is :not_found
    }

    expect ann.stranger().dispute(0, :word) fails e and e.kind is :not_found
    bo.dispute(0, :word)
    ann.settle(0, :word, :stands)
    expect cy.dispute(0, :word) fails e and e.message == "That has already been disputed."
    expect cy.look().strip == "RASPBERRYTOAST"
  })
}

test "only the host settles, only what's disputed, and only once" {
  play(() => {
    (ann, bo, _) = three_friends()
    ann.add("TOAST", oar)
    expect ann.settle(0, :word, :struck) fails e and e.message == "Nobody has disputed that."
    bo.dispute(0, :word)
    expect bo.settle(0, :word, :struck) fails e and e.kind is :forbidden
    expect ann.stranger().settle(0, :word, :struck) fails e and e.kind is :not_found
    ann.settle(0, :word, :stands)
    expect ann.settle(0, :word, :struck) fails e and e.message.contains("already been settled")
  })
}

test "a word that races a ruling lands where its player saw it, or not at all" {
  play(() => {
    (ann, bo, _) = three_friends()
    ann.add("TOAST")
    bo.dispute(0, :word)
    move = bo.write("DOUGH")
    _ = simulate(only: [], () => tasks.map_index(2, i => {
      if i == 0 {
        return ann.client.post_call(Server.disputes.settle(ann.game_id, 0, :word, :struck))
      }

      bo.client.post_call(Server.turns.add_word(bo.game_id, move))
    }))

    expect bo.look().strip is "RASPBERRY" | "RASPBERRYTOASTDOUGH"
  })
}

test "a game has room for 200 words and no more, however many are peeled off" {
  play(() => {
    ann = hosting("Ann", :banquet)
    friends = [copy ann, ann.invite("Bo")]
    ann.start()

    // It takes 56 of the shortest words to fill the largest tray.
    peeled = each(144, 145)
    for number in 0..200 {
      friends[number % 2].add("OX")
      if number >= peeled { continue }
      friends[(number + 1) % 2].dispute(number, :word)
      ann.settle(number, :word, :struck)
    }

    if peeled == 144 {
      expect ann.look().phase is :finished
    } else {
      expect ann.add("OX") fails e and e.message.contains("200 words")
    }
  })
}

// ## The end of a game

test "the highest score wins once the tray is full, and not before" {
  play(() => {
    (ann, bo) = nearly_full(he)
    ann.add("TEACU", errs)
    expect bo.look().phase is :rolling and bo.winners().is_empty()
    bo.add("PIE")
    expect bo.look().phase is :finished and bo.winners() == ["Ann"]
    expect ann.client.send(Server.lobby.call_off(ann.game_id)) fails e and e.kind is :invalid
  })
}

test "a tie is shared" {
  play(() => {
    (ann, bo) = nearly_full(her)
    ann.add("TEACUPS", errs)
    expect bo.winners() == ["Ann", "Bo"]
  })
}

test "a dispute holds the result back, and its ruling can change the winner" {
  play(() => {
    (ann, bo) = nearly_full(he)
    ann.add("TEACUPS", errs)
    bo.dispute(2, :slice)
    expect bo.look().phase is :settling and bo.winners().is_empty()
    ann.settle(2, :slice, :struck)
    expect bo.winners() == ["Bo"]
  })
}

test "striking the last word reopens the tray, and ends a dispute about its slice" {
  play(() => {
    (ann, bo) = nearly_full(he)
    ann.add("TEACUPS", errs)
    for part in Part.all { bo.dispute(2, part) }
    ann.settle(2, :word, :struck)
    expect bo.look().strip == "RASPBERRYTOASTDOUGH" and bo.who_is_up() == "Bo"
    bo.add("SCONES")
    expect bo.winners() == ["Bo"]
  })
}

test "a host who has lost can't reopen the game and call it off" {
  play(() => {
    (ann, bo) = nearly_full(he)
    ann.pass()
    bo.add("SCONES")
    expect bo.winners() == ["Bo"]
    rematch_id = ann.rematch().game_id
    ann.dispute(2, :word)
    ann.settle(2, :word, :struck)
    expect ann.client.send(Server.lobby.call_off(ann.game_id)) fails e and e.kind is :invalid
    expect bo.client.send(Server.games.mine()).map(it => it.id) == [rematch_id, bo.game_id]
  })
}

test "a day after the tray fills, an open dispute lapses and the result is final" {
  play(() => {
    (ann, bo) = nearly_full(he)
    wait(5h)
    ann.add("TEACUPS", errs)
    wait(23h)
    bo.dispute(2, :slice)
    wait(1h)
    expect bo.winners() == ["Ann"]
    expect bo.dispute(2, :word) fails e and e.message.contains("too late")
    expect ann.settle(2, :slice, :struck) fails e and e.message.contains("lapsed")
  })
}

// ## Through the page

test "a player disputes a word, and everyone sees the host peel it off" with test_tabs {
  play(() => {
    (ann, bo, cy) = three_friends()
    ann.add("TOAST", oar)
    bo.add("DOUGH", he)
    (anns, bos, cys) = (at_table(ann), at_table(bo), at_table(cy))
    expect not bos.is_visible("Dispute DOUGH")
    cys.click("Dispute DOUGH")
    cys.click("Dispute the word DOUGH")
    catch_up()
    expect says(bos, "Cy disputes the word DOUGH") and not bos.is_visible("It stands")
    expect says(anns, "it's peeled off the strip and Bo loses 2 points.")

    anns.click("Strike it out")
    anns.click("Yes, strike it")
    catch_up()
    expect bos.texts(css(".dispute-note")) == ["Cy disputed the word. The host peeled it off."]
    expect bos.texts(css(".score")) == ["3", "0", "0"]
      and bos.texts(css(".struck")) == ["DOUGH", "HE"]
    expect marked(bos, "fresh") == "TOAST" and bos.count(css(".letter")) == 14
    expect bos.count(css(".dispute")) == 0
  })
}

test "the host is told what each ruling would do, and the winner waits for the last"
    with test_tabs {
  play(() => {
    (ann, bo) = nearly_full(he)
    ann.add("TEACUPS", errs)
    ann.dispute(1, :word)
    bo.dispute(2, :slice)
    tab = at_table(ann)
    expect tab.texts(css(".dispute p")) == [
      "If it's struck out, its letters stay and Bo loses 2 points.",
      "If it's struck out, Ann loses 3 points.",
    ]

    ann.settle(1, :word, :struck)
    catch_up()
    expect says(tab, "Waiting for a ruling") and says(tab, "Bo disputes the slice ERRS")
    tab.click("It stands")
    tab.click("Yes, it stands")
    expect says(tab, "You win!")
    expect tab.texts(css(".dispute-note")) == [
      "Bo disputed the slice. The host let it stand.",
      "Ann disputed the word. The host struck it out.",
    ]
  })
}

test "a host is asked before a dispute stands, and rules on no other that takes its place"
    with test_tabs {
  play(() => {
    (ann, bo, cy) = three_friends()
    ann.add("TOAST", oar)
    bo.add("DOUGH", her)
    cy.dispute(1, :slice)
    tab = at_table(ann)
    tab.click("It stands")
    cy.dispute(0, :slice)
    catch_up()
    expect says(tab, "Cy disputes the slice OAR") and says(tab, "Let the slice HER stand?")

    agrees = each(true, false)
    tab.click(if agrees { "Yes, it stands" } else { "Cancel" })
    expect ann.look().plays.map(it => it.disputes[0].outcome)
      == [:open, if agrees { :stands } else { :open }]
  })
}

test "a host is asked before a word is struck out, and may cancel" with test_tabs {
  play(() => {
    (ann, _, cy) = three_friends()
    ann.add("TOAST")
    cy.dispute(0, :word)
    tab = at_table(ann)
    tab.click("Strike it out")
    expect says(tab, "Strike out the word TOAST?")
    tab.click("Cancel")
    catch_up()
    expect ann.look().strip == "RASPBERRYTOAST" and ann.look().plays[0].disputes[0].outcome is :open
  })
}

test "a final game offers no disputes or rulings" with test_tabs {
  play(() => {
    (ann, bo) = nearly_full(he)
    ann.add("TEACUPS", errs)
    bo.dispute(2, :slice)
    wait(24h)
    tab = at_table(ann)
    expect says(tab, "That lapsed with no ruling.")
    expect not tab.is_visible("It stands") and not tab.is_visible("Dispute DOUGH")
  })
}
