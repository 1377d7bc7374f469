// What the server does with a word, a pass and a turn that runs out.
import tasks
import server/scenarios { kill, move_clock, start, wait }
import ./game { Turn, gathering, started }
import ./main { play }
import ./scenes { be, errs, he, her, hosting, nearly_full, oar, three_friends }

with scenarios

test "friends add words in turn, and a slice scores a point for each coil" {
  play(() => {
    (ann, bo, cy) = three_friends()
    ann.add("TOAST", oar)
    bo.add("DOUGH", he)
    cy.add("TEACUPS", errs)
    ann.add("JAM")
    expect cy.look().strip == "RASPBERRYTOASTDOUGHTEACUPSJAM"
    expect cy.scores() == [3, 2, 3] and cy.who_is_up() == "Bo"
  })
}

test "a word that runs straight on into the next coil can be its own slice" {
  play(() => {
    (ann, bo, cy) = three_friends()
    ann.add("TOAST")
    bo.add("DOUGHNUT")
    cy.add("CUPS", slicing.line((0, -2), (3, -2)))
    expect cy.look().plays[2].slice?.word == "CUPS" and cy.scores() == [0, 0, 2]
  })
}

test "a word written against an older strip is refused, even on its player's turn" {
  play(() => {
    (ann, bo, _) = three_friends()
    early = Move { ..bo.write("DOUGH"), turn_number: 1 }
    ann.add("TOAST")
    expect bo.client.send(Server.turns.add_word(bo.game_id, early)) fails e
      and e.message.contains("would land elsewhere")
    expect bo.look().strip == "RASPBERRYTOAST" and bo.who_is_up() == "Bo"
  })
}

test "a bad slice is explained, and costs neither the word nor the turn" {
  play(() => {
    (ann, bo, _) = three_friends()
    ann.add("TOAST")
    expect bo.add("DOUGH", oar) fails e and e.message.contains("a letter of your new word")
    expect bo.add("DOUGH", be) fails e and e.message.contains("at least two coils")
    expect bo.add("DO", her) fails e and e.message.contains("an empty space")
    expect bo.add("DOUGH", slicing.line((-2, 0), (0, 1))) fails e and e.message.contains("straight")
    expect bo.look().strip == "RASPBERRYTOAST" and bo.who_is_up() == "Bo"
  })
}

test "nobody plays before the start, out of turn, or without a seat" {
  play(() => {
    ann = hosting("Ann")
    (bo, mal) = (ann.invite("Bo"), ann.stranger())
    expect ann.add("TOAST") fails e and e.message == "The host hasn't started the game yet."
    ann.start()
    expect bo.add("TOAST") fails e and e.message == "It isn't your turn."
    expect bo.pass() fails e and e.message == "It isn't your turn."
    move = ann.write("TOAST")
    expect mal.client.send(Server.turns.add_word(mal.game_id, move)) fails e
      and e.kind is :not_found
  })
}

test "the server refuses a word that isn't 2 to 12 capital letters" {
  play(() => {
    (ann, _, _) = three_friends()
    for word in ["", "A", "THIRTEENTHING", "TEA CUP", "CAFÉ", "toast", "TWELVELETTER"] {
      move = "\{\"turn_number\":0,\"strip_version\":0,\"word\":\"{word}\",\"slice\":null}"
      caller = ann.client.with_header("idempotency-key", "key-{word.bytes.sum(it => Int(it))}")
      reply = caller.post("/_calls/turns/add_word", "\{\"id\":\"{ann.game_id}\",\"move\":{move}}")
      expect reply.contains("A word is 2 to 12 letters") == (word != "TWELVELETTER")
    }

    expect ann.look().strip == "RASPBERRYTWELVELETTER"
  })
}

test "the last word is trimmed to fit, and then there are no more turns" {
  play(() => {
    (ann, bo) = nearly_full(he)
    expect ann.add("TEACUPS", slicing.line((3, -2), (2, -1))) fails e
      and e.message.contains("empty")
    ann.add("TEACUPS", errs)
    expect bo.look().strip == "RASPBERRYTOASTDOUGHTEACUP" and bo.who_is_up() is none
    expect bo.add("JAM") fails e and e.message.contains("The tray is full")
    expect bo.pass() fails e and e.message.contains("The tray is full")
    expect ann.skip() fails e and e.message.contains("The tray is full")
    expect not ann.look().may_skip
  })
}

test "a pass or a skip that arrives late doesn't cost a later turn" {
  play(() => {
    (ann, bo, cy) = three_friends()
    ann.pass()
    expect ann.client.send(Server.turns.skip(ann.game_id, 0)) fails e
      and e.message == "That turn is already over."
    bo.pass()
    cy.pass()
    expect ann.client.send(Server.turns.pass(ann.game_id, 0)) fails e
      and e.message == "That turn is already over."
    expect ann.who_is_up() == "Ann"
  })
}

test "of two words and a skip that race for one turn, exactly one counts" {
  play(() => {
    (ann, bo, _) = three_friends()
    ann.pass()
    wait(24h)
    replies = simulate(only: [], () => tasks.map_index(3, i => {
      if i == 0 {
        return ann.client.post_call(Server.turns.skip(ann.game_id, 1))
      }

      move = Move {
        turn_number: 1,
        strip_version: 0,
        word: if i == 1 { "JAM" } else { "TEA" },
        slice: none,
      }

      bo.client.post_call(Server.turns.add_word(bo.game_id, move))
    }))

    expect replies.count(reply => reply.status() == 200) == 1
    winner = replies.find_where(reply => reply.status() == 200) else panic("one was counted")
    expect ann.look().strip == ["RASPBERRY", "RASPBERRYJAM", "RASPBERRYTEA"][winner]
    expect ann.who_is_up() == "Cy"
  })
}

test "a word is played once, even if the server crashes or its disk fails" {
  play(() => {
    (ann, _, _) = three_friends()
    same_call = ann.client.with_header("idempotency-key", "first-word")
    adding = Server.turns.add_word(ann.game_id, ann.write("TOAST", oar))
    _ = simulate(() => same_call.post_call(adding))
    same_call.send(adding)
    expect ann.look().strip == "RASPBERRYTOAST" and ann.scores() == [3, 0, 0]
  })
}

test "a game carries on after a restart" {
  play(() => {
    (ann, bo, _) = three_friends()
    ann.add("TOAST", oar)
    kill()
    start([])
    bo.add("DOUGH", he)
    expect ann.scores() == [3, 2, 0] and ann.who_is_up() == "Cy"
  })
}

// ## Which refusal a request gets, if it's wrong in several ways

fn timed() -> Game { started(:taster, :three_minutes) }
fn full() -> Game { Game { ..timed(), strip: "A".repeat(25) } }

fn paused() -> Game {
  turn = Turn { number: 0, since: Moment.epoch(), is_paused: true }
  Game { ..timed(), turn, sitting_out: Set.of([Text("bo")]) }
}

fn with_200_words() -> Game {
  move = Move { turn_number: 0, strip_version: 0, word: "OX", slice: none }
  Game {
    ..timed(),
    plays: List.filled(200, after_move(timed(), "ann", move, Moment.epoch()).plays[0]),
  }
}

// Ann's turn is number 0, and the strip's version is 0. Each row has the faults of those below it,
// as far as one game can.
test "a word is refused first for its turn, and then for its strip" {
  (game, player, turn_number, strip_version, lasted, reason) = each(
    (full(), "bo", 1, 1, 3m, "That turn is already over. Your word wasn't played."),
    (full(), "bo", 0, 1, 3m, "The strip has changed since you wrote that"),
    (gathering(), "bo", 1, 1, 3m, "The strip has changed since you wrote that"),
    (full(), "bo", 0, 0, 3m, "The tray is full, so there are no more turns."),
    (gathering(), "bo", 1, 0, 3m, "The host hasn't started the game yet."),
    (paused(), "bo", 0, 0, 3m, "The game is paused."),
    (with_200_words(), "bo", 0, 0, 3m, "It isn't your turn."),
    (with_200_words(), "ann", 0, 0, 3m, "Your time has run out."),
    (with_200_words(), "ann", 0, 0, 0s, "A game can't have more than 200 words"),
    (timed(), "ann", 0, 0, 0s, "A slice has to cross at least two coils."),
  )
  move = Move { turn_number, strip_version, word: "OX", slice: be }
  expect after_move(game, player, move, Moment.epoch() + lasted) fails e
    and e.message.starts_with(reason)
}

test "a pass and a skip are refused first if there are no turns, and then for their turn" {
  (game, turn_number, to_pass, to_skip) = each(
    (full(), 1, "The tray is full", "The tray is full"),
    (gathering(), 1, "The host hasn't started", "The host hasn't started"),
    (paused(), 1, "That turn is already over.", "That turn is already over."),
    (paused(), 0, "The game is paused.", "Nobody can skip a turn in a game with a clock."),
    (timed(), 0, "It isn't your turn.", "Nobody can skip a turn in a game with a clock."),
    (started(), 0, "It isn't your turn.", "It's too soon to skip."),
  )
  now = Moment.epoch() + 3m
  expect after_pass(game, "bo", turn_number, now) fails e and e.message.starts_with(to_pass)
  expect after_skip(game, "bo", turn_number, now) fails e and e.message.starts_with(to_skip)
}

// ## With a clock

test "a turn runs out by itself, and its player's word is then refused" {
  play(() => {
    (ann, bo, cy) = three_friends(:three_minutes)
    ann.add("TOAST")
    wait(2m + 59s)
    expect ann.who_is_up() == "Bo"
    wait(6s)
    expect ann.who_is_up() == "Cy"
    expect bo.add("DOUGH") fails e and e.message == "It isn't your turn."
    cy.add("DOUGH")

    // His pass clears the count of missed turns.
    for friend in [copy ann, bo, cy, copy ann] { friend.pass() }
    wait(3m + 5s)
    expect ann.who_is_up() == "Cy" and ann.sitting_out() == []
  })
}

test "a peeling restarts the clock, and an outage costs just one turn" {
  play(() => {
    (ann, _, cy) = three_friends(:three_minutes)
    ann.add("TOAST")
    cy.dispute(0, :word)
    wait(2m)
    ann.settle(0, :word, :struck)
    wait(2m + 59s)
    expect ann.who_is_up() == "Bo" and ann.look().strip == "RASPBERRY"
    wait(6s)
    expect ann.who_is_up() == "Cy"

    kill()
    wait(1h)
    start([])
    expect scenarios.becomes_true(5s, () => ann.who_is_up() == "Ann")
    wait(2m + 59s)
    expect ann.who_is_up() == "Ann" and ann.sitting_out() == []
  })
}

test "a dispute doesn't stop the clock, but a full tray does, and has a day for disputes" {
  play(() => {
    (ann, bo, cy) = three_friends(:three_minutes)
    ann.add("MARSHMALLOWS")
    wait(2m)
    bo.dispute(0, :word)
    wait(65s)
    for friend in [copy cy, copy ann, copy bo] { friend.add("MARSHMALLOWS") }
    wait(23h + 59m)
    cy.dispute(3, :word)
    ann.settle(3, :word, :struck)
    wait(2m + 59s)
    expect ann.who_is_up() == "Cy"
    wait(6s)
    expect ann.who_is_up() == "Ann"
  })
}

test "from the instant that time is up, a word, a pass and a skip are all refused" {
  game = started(:taster, :one_day)
  move = Move { turn_number: 0, strip_version: 0, word: "JAM", slice: none }
  due = Moment.epoch() + 24h
  expect after_move(game, "ann", move, due - 1ms).player_up() == "bo"
  expect after_pass(game, "ann", 0, due - 1ms).player_up() == "bo"
  expect after_move(game, "ann", move, due) fails _
  expect after_pass(game, "ann", 0, due) fails _
  expect after_skip(game, "bo", 0, due) fails _
}

test "a turn runs out just once, even if the server crashes or its disk fails" {
  play(() => {
    (ann, _, _) = three_friends(:one_day)
    simulate(() => {
      move_clock(24h)
      wait(5s)
    })

    wait(2m)
    expect ann.who_is_up() == "Bo"
  })
}
