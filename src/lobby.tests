import calls { Seen }
import tasks
import test_tabs { css, open_tab }
import server/scenarios { anonymous, kill, wait }
import ./account { join_by_form, joined, signed_in }
import ./games
import ./main { play }
import ./scenes { he, hosting, nearly_full, oar, offered_rematch, three_finished }
import ./screens { at_table, catch_up, says }

with scenarios

test "a new game is listed for its host, and for nobody else" with test_tabs {
  play(() => {
    expect hosting("Ann").client.open_tab("/").texts(css(".game-card h3")) == ["Ann's roll"]
    expect joined("bo").send(Server.games.mine()).is_empty()
  })
}

test "friends sit down in order, and following the link twice takes one seat" {
  play(() => {
    ann = hosting("Ann")
    bo = ann.invite("Bo")
    _ = bo.invite("Cy")
    _ = ann.seat(bo.client)
    expect ann.look().players.map(player => player.name) == ["Ann", "Bo", "Cy"]
  })
}

test "five people race for three seats, and exactly three get one" {
  play(() => {
    ann = hosting("Ann", :teatime)
    sitting_down = Server.lobby.sit_down(ann.look().invitation)
    guests = ["Bo", "Cy", "Di", "Ed", "Flo"].map(name => joined(name))
    replies = simulate(only: [], () => tasks.map_index(5, i => guests[i].post_call(sitting_down)))
    expect replies.count(reply => reply.status() == 200) == 3
    expect replies.count(reply => reply.contains("Every seat has been taken.")) == 2
    expect ann.look().players.size == 4
  })
}

test "a guest may leave, but the host may not" {
  play(() => {
    ann = hosting("Ann")
    bo = ann.invite("Bo")
    expect ann.client.send(Server.lobby.leave(ann.game_id)) fails e and e.kind is :forbidden
    bo.client.send(Server.lobby.leave(ann.game_id))
    expect bo.look() fails e and e.kind is :not_found
    expect ann.look().players.size == 1
  })
}

test "a removed player can't come back by the old link" {
  play(() => {
    ann = hosting("Ann")
    bo = ann.invite("Bo")
    seen = bo.look()
    expect ann.client.send(Server.lobby.remove_player(seen.id, seen.players[0].id)) fails e
      and e.kind is :invalid
    ann.client.send(Server.lobby.remove_player(seen.id, seen.players[1].id))
    expect bo.look() fails e and e.kind is :not_found
    expect bo.client.send(Server.lobby.sit_down(seen.invitation)) fails e and e.kind is :not_found
  })
}

test "only the host starts the game, removes a player or calls it off" {
  play(() => {
    ann = hosting("Ann")
    (bo, _) = (ann.invite("Bo"), ann.invite("Cy"))
    removing_cy = Server.lobby.remove_player(ann.game_id, ann.look().players[2].id)
    expect bo.start() fails e and e.message == "Only the host can start the game."
    expect bo.client.send(removing_cy) fails e and e.kind is :forbidden
    expect bo.client.send(Server.lobby.call_off(ann.game_id)) fails e and e.kind is :forbidden
    ann.client.send(Server.lobby.call_off(ann.game_id))
    expect bo.client.send(Server.games.mine()).is_empty()
  })
}

test "a game starts with at least two players, and just those whom the host saw" {
  play(() => {
    ann = hosting("Ann")
    expect ann.start() fails e and e.message == "Invite at least one friend first."
    seen = ann.invite("Bo").look().players.map(player => player.id)
    _ = ann.invite("Cy")
    expect ann.client.send(Server.lobby.start(ann.game_id, Seen.of(seen))) fails e
      and e.message.contains("come or gone")
    ann.start()
  })
}

test "once a game has started, nobody comes or goes" {
  play(() => {
    ann = hosting("Ann")
    bo = ann.invite("Bo")
    ann.start()
    removing_bo = Server.lobby.remove_player(ann.game_id, ann.look().players[1].id)
    expect ann.invite("Cy") fails e and e.message == "That game has started without you."
    expect bo.client.send(Server.lobby.leave(ann.game_id)) fails e and e.kind is :invalid
    expect ann.client.send(removing_bo) fails e and e.kind is :invalid
    expect ann.start() fails e and e.message == "This game has already started."
  })
}

test "a game's id shows nothing to a stranger, a visitor or an admin, and isn't an invitation" {
  play(() => {
    mal = hosting("Ann").stranger()
    looking = Server.games.one(mal.game_id)
    expect mal.look() fails e and e.kind is :not_found
    expect signed_in("admin").send(looking) fails e and e.kind is :not_found
    expect anonymous().send(looking) fails e and e.kind is :signed_out
    expect mal.client.send(Server.lobby.sit_down(mal.game_id)) fails e and e.kind is :not_found
  })
}

test "a host can't keep seating a friend who has stopped playing" {
  play(() => {
    (ann, bo) = nearly_full(he)
    ann.add("TEACUPS")

    // Bo accepts the rematch, but Ann plays it by herself, and then offers another.
    second = ann.rematch()
    bo.beside(second).accept()
    second.start()
    wait(24h)
    second.skip()
    second.add("TOAST", oar)
    wait(24h)
    second.skip()
    second.add("GINGERBREAD")
    third = second.rematch()
    expect bo.client.send(Server.games.mine()).map(it => it.id) == [second.game_id, bo.game_id]

    // He can still come back by its link.
    expect third.seat(bo.client).look().players.map(it => it.name) == ["Ann", "Bo"]
  })
}

test "a rematch starts once every guest has accepted, which moves no seat" {
  play(() => {
    (ann, bo, cy) = offered_rematch()
    expect ann.seats() == ["Bo", "Cy", "Ann"]
    expect bo.awaited() == cy.awaited() == ann.awaited() == ["Bo", "Cy"]
    expect ann.start() fails e and e.message == "The game can't start until everyone has accepted."

    for _ in 0..2 { cy.accept() }
    ann.accept()
    expect ann.awaited() == ["Bo"]
    expect ann.start() fails e and e.message.contains("until everyone has accepted")

    bo.accept()
    ann.start()
    started = ann.look()
    bo.accept()
    expect ann.look() == started
    expect ann.seats() == ["Bo", "Cy", "Ann"] and ann.who_is_up() == "Bo"
  })
}

test "taking a seat by the link accepts it, and the host may remove a guest who is awaited" {
  play(() => {
    (ann, bo, _) = offered_rematch()
    _ = ann.seat(bo.client)
    _ = ann.invite("Di")
    expect ann.seats() == ["Bo", "Cy", "Ann", "Di"] and ann.awaited() == ["Cy"]
    ann.client.send(Server.lobby.remove_player(ann.game_id, ann.look().players[1].id))
    ann.start()
    expect ann.seats() == ["Bo", "Ann", "Di"]
  })
}

test "an answer is for one rematch only" {
  play(() => {
    (ann, bo, cy) = three_finished()
    first = ann.rematch()
    cy.beside(first).accept()
    bo.client.send(Server.lobby.leave(first.game_id))
    ann.client.send(Server.lobby.call_off(first.game_id))

    second = ann.rematch()
    expect cy.beside(first).accept() fails e and e.kind is :not_found
    expect second.awaited() == ["Bo", "Cy"]
    expect bo.client.send(Server.games.mine()).map(it => it.id) == [second.game_id, bo.game_id]
    expect second.start() fails e and e.message.contains("until everyone has accepted")

    // Bo turned the last one down, and is enough to hold this one up.
    cy.beside(second).accept()
    expect second.start() fails e and e.kind is :invalid
    bo.client.send(Server.lobby.leave(second.game_id))
    second.start()
    expect second.seats() == ["Cy", "Ann"]
    expect bo.client.send(Server.games.mine()).map(it => it.id) == [bo.game_id]
  })
}

test "someone with no seat can't accept, or tell that there's a rematch" {
  play(() => {
    (ann, _, _) = offered_rematch()
    di = joined("Di")
    for id in [copy ann.game_id, "no-such-game"] {
      expect di.send(Server.lobby.accept(id)) fails e
        and e.kind is :not_found
        and e.message == "That game was called off, or you have no seat at it."
    }

    expect ann.awaited() == ["Bo", "Cy"]
  })
}

test "a guest who has accepted may still leave, and a late acceptance doesn't seat them again" {
  play(() => {
    (ann, bo, _) = offered_rematch()
    bo.accept()
    bo.client.send(Server.lobby.leave(bo.game_id))
    expect bo.accept() fails e and e.kind is :not_found
    expect ann.seats() == ["Cy", "Ann"] and ann.awaited() == ["Cy"]
  })
}

test "a start that races two guests' answers never takes in the one who declines" {
  play(() => {
    (ann, bo, cy) = offered_rematch()
    seen = Seen.of(ann.look().players.map(player => player.id))
    replies = simulate(only: [], () => tasks.map_index(3, i => match i {
      0 => ann.client.post_call(Server.lobby.start(ann.game_id, seen))
      1 => bo.client.post_call(Server.lobby.leave(bo.game_id))
      else => cy.client.post_call(Server.lobby.accept(cy.game_id))
    }))

    expect replies.map(reply => reply.status() == 200) == [false, true, true]
    expect ann.seats() == ["Cy", "Ann"] and ann.awaited().is_empty()
  })
}

test "a rematch awaits the same guests after a restart" {
  play(() => {
    (ann, bo, _) = offered_rematch()
    bo.accept()
    kill()
    scenarios.start([])
    expect ann.awaited() == ["Cy"]
  })
}

// ## Through the page

test "a newcomer follows the host's link, makes an account and takes a seat" with test_tabs {
  play(() => {
    ann = hosting("Ann")
    anns = at_table(ann)
    expect anns.is_disabled("Start rolling")
    code = anns.texts(css(".invitation"))[0].split_text("/join/").list()[1]

    bos = open_tab("/join/{code}")
    expect says(bos, "You've been invited to a game.")
    join_by_form(bos, "Bo")
    expect says(bos, "Ann is hosting a game") and says(bos, "Raspberry · Teatime tray, 7 × 7")
    bos.click("Take a seat")
    catch_up()
    expect anns.texts(css(".player-name")) == ["Ann", "Bo"] and says(anns, "2 of 4 seats taken")
    for hidden in ["Start rolling", "Remove Ann", "Host's options"] {
      expect not bos.is_visible(hidden)
    }

    anns.click("Start rolling")
    expect ann.who_is_up() == "Ann"
  })
}

test "a link says why it can't seat someone" with test_tabs {
  play(() => {
    ann = hosting("Ann", :taster)
    link = "/join/{ann.invite("Bo").look().invitation}"
    tab = joined("Cy").open_tab(link)
    expect says(tab, "At the table: Ann and Bo.") and says(tab, "Every seat has been taken.")
    ann.start()
    tab.reload()
    expect says(tab, "That game has started without you.")
    expect ann.client.open_tab(link).is_visible("Go to your seat")
    tab.visit("/join/nonsense")
    expect says(tab, "That invitation doesn't work.")
  })
}

test "one guest leaves, another is removed, and the host calls the game off" with test_tabs {
  play(() => {
    ann = hosting("Ann")
    (bos, cys) = (at_table(ann.invite("Bo")), at_table(ann.invite("Cy")))
    catch_up()
    bos.click("Leave the game")
    expect bos.address() == "/" and says(bos, "Nothing's in the oven yet")

    anns = at_table(ann)
    anns.click("Remove Cy")
    anns.click("Remove them")
    catch_up()
    expect says(cys, "you have no seat at it") and anns.texts(css(".player-name")) == ["Ann"]

    anns.click("Host's options")
    anns.click("Call the game off")
    anns.click("Call it off")
    expect anns.address() == "/" and says(anns, "Nothing's in the oven yet")
  })
}

test "a finished game has one rematch, in which the next player goes first" with test_tabs {
  play(() => {
    (ann, bo) = nearly_full(he)
    offering = Server.lobby.rematch(ann.game_id)
    expect ann.client.send(offering) fails e and e.message == "Finish this game first."
    ann.add("TEACUPS")
    expect bo.client.send(offering) fails e and e.kind is :forbidden

    (anns, bos) = (at_table(ann), at_table(bo))
    expect not bos.is_visible("Offer a rematch")
    anns.click("Offer a rematch")
    catch_up()
    bos.click("Go to the rematch")
    expect bos.texts(css(".player-name")) == ["Bo", "Ann"]
    expect anns.address() == bos.address() == "/games/{ann.client.send(offering)}"

    bos.click("Leave the game")
    expect bo.look().rematch_id is none
  })
}

test "everyone sees who is awaited, until each has pressed I'm in" with test_tabs {
  play(() => {
    (ann, bo, cy) = offered_rematch()
    (anns, bos, cys) = (at_table(ann), at_table(bo), at_table(cy))
    catch_up()
    for tab in [copy anns, copy bos, copy cys] {
      expect says(tab, "Waiting for Bo and Cy to accept.") and tab.count(css(".seats .badge")) == 2
    }

    expect anns.is_disabled("Start rolling") and not anns.is_visible("I'm in")
    cys.click("I'm in")
    catch_up()
    expect not cys.is_visible("I'm in") and cys.is_visible("Leave the game")
    expect cys.texts(css(".seats .player-name, .seats .badge")) == ["Bo", "Awaited", "Cy", "Ann"]
    expect says(anns, "Waiting for Bo to accept.") and anns.is_disabled("Start rolling")

    bos.click("I'm in")
    catch_up()
    expect not says(anns, "to accept")
    anns.click("Start rolling")
    expect ann.who_is_up() == "Bo"
  })
}

test "opening a rematch's link doesn't accept, but taking the kept seat does, at a full table"
    with test_tabs {
  play(() => {
    (ann, bo) = nearly_full(he)
    ann.add("TEACUPS")
    host = ann.rematch()
    link = "/join/{host.look().invitation}"
    tab = bo.client.open_tab(link)
    expect says(tab, "Your seat is being kept.") and host.awaited() == ["Bo"]
    tab.click("Take a seat")
    expect host.seats() == ["Bo", "Ann"] and host.awaited().is_empty()
    tab.visit(link)
    expect tab.is_visible("Go to your seat")
  })
}
