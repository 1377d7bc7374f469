import tasks
import server/scenarios { kill, start, wait }
import ./main { play }
import ./scenes { be, errs, he, her, hosting, nearly_full, oar, three_friends }

with scenarios

test "friends add words in turn, and a slice scores a point for each coil" {
  play(() => {
    (ann, bo, cy) = three_friends()
    ann.add("TOAST", oar)
    bo.add("DOUGH", he)
    cy.add("TEACUPS", errs)
    ann.add("JAM")
    expect cy.look().strip == "RASPBERRYTOASTDOUGHTEACUPSJAM"
    expect cy.scores() == [3, 2, 3] and cy.who_is_up() == "Bo"
  })
}

test "a word written against an older strip is refused, even on its player's turn" {
  play(() => {
    (ann, bo, _) = three_friends()
    early = Move { strip_version: bo.look().strip_version, word: "DOUGH", slice: none }
    ann.add("TOAST")
    expect bo.client.send(Server.turns.add_word(bo.game_id, early)) fails e
      and e.message.contains("would land elsewhere")
    expect bo.look().strip == "RASPBERRYTOAST" and bo.who_is_up() == "Bo"
  })
}

test "a bad slice is explained, and costs neither the word nor the turn" {
  play(() => {
    (ann, bo, _) = three_friends()
    ann.add("TOAST")
    expect bo.add("DOUGH", oar) fails e and e.message.contains("a letter of your new word")
    expect bo.add("DOUGH", be) fails e and e.message.contains("at least two coils")
    expect bo.add("DO", her) fails e and e.message.contains("an empty space")
    expect bo.add("DOUGH", slicing.line((-2, 0), (0, 1))) fails e and e.message.contains("straight")
    expect bo.look().strip == "RASPBERRYTOAST" and bo.who_is_up() == "Bo"
  })
}

test "nobody plays before the start, out of turn, or without a seat" {
  play(() => {
    ann = hosting("Ann")
    (bo, mal) = (ann.invite("Bo"), ann.stranger())
    expect ann.add("TOAST") fails e and e.message == "The host hasn't started the game yet."
    ann.start()
    expect bo.add("TOAST") fails e and e.message == "It isn't your turn."
    expect bo.pass() fails e and e.message == "It isn't your turn."
    move = Move { strip_version: 0, word: "TOAST", slice: none }
    expect mal.client.send(Server.turns.add_word(mal.game_id, move)) fails e
      and e.kind is :not_found
  })
}

test "the server refuses a word that isn't 2 to 12 capital letters" {
  play(() => {
    (ann, _, _) = three_friends()
    for word in ["", "A", "THIRTEENTHING", "TEA CUP", "CAFÉ", "toast", "TWELVELETTER"] {
      move = "\{\"strip_version\":0,\"word\":\"{word}\",\"slice\":null}"
      caller = ann.client.with_header("idempotency-key", "key-{word.bytes.sum(it => Int(it))}")
      reply = caller.post("/_calls/turns/add_word", "\{\"id\":\"{ann.game_id}\",\"move\":{move}}")
      expect reply.contains("A word is 2 to 12 letters") == (word != "TWELVELETTER")
    }

    expect ann.look().strip == "RASPBERRYTWELVELETTER"
  })
}

test "the last word is trimmed to fit, and then there are no more turns" {
  play(() => {
    (ann, bo) = nearly_full(he)
    expect ann.add("TEACUPS", slicing.line((3, -2), (2, -1))) fails e
      and e.message.contains("empty")
    ann.add("TEACUPS", errs)
    expect bo.look().strip == "RASPBERRYTOASTDOUGHTEACUP" and bo.who_is_up() is none
    expect bo.add("JAM") fails e and e.message.contains("The tray is full")
    expect bo.pass() fails e and e.message.contains("The tray is full")
    expect ann.skip() fails e and e.message.contains("The tray is full")
  })
}

test "a pass or a skip that arrives late doesn't cost a later turn" {
  play(() => {
    (ann, bo, cy) = three_friends()
    ann.pass()
    expect ann.client.send(Server.turns.skip(ann.game_id, 0)) fails e
      and e.message == "That turn is already over."
    bo.pass()
    cy.pass()
    expect ann.client.send(Server.turns.pass(ann.game_id, 0)) fails e
      and e.message == "That turn is already over."
    expect ann.who_is_up() == "Ann"
  })
}

test "the host may skip a turn at once, and another player after a day" {
  play(() => {
    (ann, bo, cy) = three_friends()
    expect ann.skip() fails e and e.message.contains("pass instead")
    wait(23h)
    expect cy.skip() fails e and e.kind is :forbidden
    wait(1h)
    cy.skip()
    expect bo.who_is_up() == "Bo"
    expect cy.skip() fails e and e.kind is :forbidden
    ann.skip()
    expect bo.who_is_up() == "Cy"
  })
}

test "of two words and a skip that race for one turn, exactly one counts" {
  play(() => {
    (ann, bo, _) = three_friends()
    ann.pass()
    replies = simulate(only: [], () => tasks.map_index(3, i => {
      if i == 0 {
        return ann.client.post_call(Server.turns.skip(ann.game_id, 1))
      }

      move = Move { strip_version: 0, word: if i == 1 { "JAM" } else { "TEA" }, slice: none }
      bo.client.post_call(Server.turns.add_word(bo.game_id, move))
    }))

    expect replies.count(reply => reply.status() == 200) == 1
    winner = replies.find_where(reply => reply.status() == 200) else panic("one was counted")
    expect ann.look().strip == ["RASPBERRY", "RASPBERRYJAM", "RASPBERRYTEA"][winner]
    expect ann.who_is_up() == "Cy"
  })
}

test "a word is played once, even if the server crashes or its disk fails" {
  play(() => {
    (ann, _, _) = three_friends()
    same_call = ann.client.with_header("idempotency-key", "first-word")
    adding =
      Server.turns.add_word(ann.game_id, Move { strip_version: 0, word: "TOAST", slice: oar })
    _ = simulate(() => same_call.post_call(adding))
    same_call.send(adding)
    expect ann.look().strip == "RASPBERRYTOAST" and ann.scores() == [3, 0, 0]
  })
}

test "a game carries on after a restart" {
  play(() => {
    (ann, bo, _) = three_friends()
    ann.add("TOAST", oar)
    kill()
    start([])
    bo.add("DOUGH", he)
    expect ann.scores() == [3, 2, 0] and ann.who_is_up() == "Cy"
  })
}
