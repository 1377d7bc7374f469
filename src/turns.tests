import tasks
import test_tabs { BrowserTab, css }
import server/scenarios { kill, move_clock, start, wait }
import ../site/src/device_clock { DeviceClock }
import ./account { joined }
import ./game { Turn, gathering, started }
import ./games
import ./main { play }
import ./scenes { Friend, be, errs, he, her, hosting, nearly_full, oar, three_friends }
import ./screens {
  at_table, catch_up, draft_toast, drawn_rows, marked, says, slice_her, word_field,
}
import ./wrong_clock { WrongClock }

with scenarios

test "friends add words in turn, and a slice scores a point for each coil" {
  play(() => {
    (ann, bo, cy) = three_friends()
    ann.add("TOAST", oar)
    bo.add("DOUGH", he)
    cy.add("TEACUPS", errs)
    ann.add("JAM")
    expect cy.look().strip == "RASPBERRYTOASTDOUGHTEACUPSJAM"
    expect cy.scores() == [3, 2, 3] and cy.who_is_up() == "Bo"
  })
}

test "a word that runs straight on into the next coil can be its own slice" {
  play(() => {
    (ann, bo, cy) = three_friends()
    ann.add("TOAST")
    bo.add("DOUGHNUT")
    cy.add("CUPS", slicing.line((0, -2), (3, -2)))
    expect cy.look().plays[2].slice?.word == "CUPS" and cy.scores() == [0, 0, 2]
  })
}

test "a word written against an older strip is refused, even on its player's turn" {
  play(() => {
    (ann, bo, _) = three_friends()
    early = Move { ..bo.write("DOUGH"), turn_number: 1 }
    ann.add("TOAST")
    expect bo.client.send(Server.turns.add_word(bo.game_id, early)) fails e
      and e.message.contains("would land elsewhere")
    expect bo.look().strip == "RASPBERRYTOAST" and bo.who_is_up() == "Bo"
  })
}

test "a bad slice is explained, and costs neither the word nor the turn" {
  play(() => {
    (ann, bo, _) = three_friends()
    ann.add("TOAST")
    expect bo.add("DOUGH", oar) fails e and e.message.contains("a letter of your new word")
    expect bo.add("DOUGH", be) fails e and e.message.contains("at least two coils")
    expect bo.add("DO", her) fails e and e.message.contains("an empty space")
    expect bo.add("DOUGH", slicing.line((-2, 0), (0, 1))) fails e and e.message.contains("straight")
    expect bo.look().strip == "RASPBERRYTOAST" and bo.who_is_up() == "Bo"
  })
}

test "nobody plays before the start, out of turn, or without a seat" {
  play(() => {
    ann = hosting("Ann")
    (bo, mal) = (ann.invite("Bo"), ann.stranger())
    expect ann.add("TOAST") fails e and e.message == "The host hasn't started the game yet."
    ann.start()
    expect bo.add("TOAST") fails e and e.message == "It isn't your turn."
    expect bo.pass() fails e and e.message == "It isn't your turn."
    move = ann.write("TOAST")
    expect mal.client.send(Server.turns.add_word(mal.game_id, move)) fails e
      and e.kind is :not_found
  })
}

test "the server refuses a word that isn't 2 to 12 capital letters" {
  play(() => {
    (ann, _, _) = three_friends()
    for word in ["", "A", "THIRTEENTHING", "TEA CUP", "CAFÉ", "toast", "TWELVELETTER"] {
      move = "\{\"turn_number\":0,\"strip_version\":0,\"word\":\"{word}\",\"slice\":null}"
      caller = ann.client.with_header("idempotency-key", "key-{word.bytes.sum(it => Int(it))}")
      reply = caller.post("/_calls/turns/add_word", "\{\"id\":\"{ann.game_id}\",\"move\":{move}}")
      expect reply.contains("A word is 2 to 12 letters") == (word != "TWELVELETTER")
    }

    expect ann.look().strip == "RASPBERRYTWELVELETTER"
  })
}

test "the last word is trimmed to fit, and then there are no more turns" {
  play(() => {
    (ann, bo) = nearly_full(he)
    expect ann.add("TEACUPS", slicing.line((3, -2), (2, -1))) fails e
      and e.message.contains("empty")
    ann.add("TEACUPS", errs)
    expect bo.look().strip == "RASPBERRYTOASTDOUGHTEACUP" and bo.who_is_up() is none
    expect bo.add("JAM") fails e and e.message.contains("The tray is full")
    expect bo.pass() fails e and e.message.contains("The tray is full")
    expect ann.skip() fails e and e.message.contains("The tray is full")
    expect not ann.look().may_skip
  })
}

test "a pass or a skip that arrives late doesn't cost a later turn" {
  play(() => {
    (ann, bo, cy) = three_friends()
    ann.pass()
    expect ann.client.send(Server.turns.skip(ann.game_id, 0)) fails e
      and e.message == "That turn is already over."
    bo.pass()
    cy.pass()
    expect ann.client.send(Server.turns.pass(ann.game_id, 0)) fails e
      and e.message == "That turn is already over."
    expect ann.who_is_up() == "Ann"
  })
}

test "after a day any other player may skip a turn, whether guest or host" {
  play(() => {
    (ann, bo, cy) = three_friends()
    expect ann.skip() fails e and e.message.contains("pass instead")
    wait(23h)
    expect cy.skip() fails e and e.kind is :forbidden
    wait(1h)
    cy.skip()
    expect bo.who_is_up() == "Bo"
    expect cy.skip() fails e and e.kind is :forbidden
    wait(24h)
    ann.skip()
    expect bo.who_is_up() == "Cy"
  })
}

test "a host can't take every turn, since a skip is neither offered nor accepted for a day"
    with test_tabs {
  play(() => {
    ann = hosting("Ann", :taster)
    bo = ann.invite("Bo")
    ann.start()
    ann.add("MARSHMALLOWS")
    expect ann.skip() fails e and e.message.contains("A turn has to last a day first.")
    at_once = at_table(ann)
    expect bo.who_is_up() == "Bo" and not at_once.is_visible("Skip their turn")

    at_once.close()  // Waiting with an open tab would take real time.
    wait(23h + 59m)
    expect ann.skip() fails e and e.message.contains("A turn has to last a day first.")
    tab = at_table(ann)
    expect bo.who_is_up() == "Bo" and not tab.is_visible("Skip their turn")

    wait(2m)
    tab.click("Skip their turn")
    tab.click("Skip it")
    expect bo.who_is_up() == "Ann"
  })
}

test "the player after one who was skipped gets a day of their own" {
  play(() => {
    (ann, _, cy) = three_friends()
    ann.add("TOAST")
    wait(25h)
    ann.skip()
    expect ann.skip() fails e and e.kind is :forbidden
    cy.add("DOUGH")
    expect ann.look().strip == "RASPBERRYTOASTDOUGH"
  })
}

test "of two words and a skip that race for one turn, exactly one counts" {
  play(() => {
    (ann, bo, _) = three_friends()
    ann.pass()
    wait(24h)
    replies = simulate(only: [], () => tasks.map_index(3, i => {
      if i == 0 {
        return ann.client.post_call(Server.turns.skip(ann.game_id, 1))
      }

      move = Move {
        turn_number: 1,
        strip_version: 0,
        word: if i == 1 { "JAM" } else { "TEA" },
        slice: none,
      }

      bo.client.post_call(Server.turns.add_word(bo.game_id, move))
    }))

    expect replies.count(reply => reply.status() == 200) == 1
    winner = replies.find_where(reply => reply.status() == 200) else panic("one was counted")
    expect ann.look().strip == ["RASPBERRY", "RASPBERRYJAM", "RASPBERRYTEA"][winner]
    expect ann.who_is_up() == "Cy"
  })
}

test "a word is played once, even if the server crashes or its disk fails" {
  play(() => {
    (ann, _, _) = three_friends()
    same_call = ann.client.with_header("idempotency-key", "first-word")
    adding = Server.turns.add_word(ann.game_id, ann.write("TOAST", oar))
    _ = simulate(() => same_call.post_call(adding))
    same_call.send(adding)
    expect ann.look().strip == "RASPBERRYTOAST" and ann.scores() == [3, 0, 0]
  })
}

test "a game carries on after a restart" {
  play(() => {
    (ann, bo, _) = three_friends()
    ann.add("TOAST", oar)
    kill()
    start([])
    bo.add("DOUGH", he)
    expect ann.scores() == [3, 2, 0] and ann.who_is_up() == "Cy"
  })
}

// ## Which refusal a request gets, if it's wrong in several ways

fn timed() -> Game { started(:taster, :three_minutes) }
fn full() -> Game { Game { ..timed(), strip: "A".repeat(25) } }

fn paused() -> Game {
  turn = Turn { number: 0, since: Moment.epoch(), is_paused: true }
  Game { ..timed(), turn, sitting_out: Set.of([Text("bo")]) }
}

fn with_200_words() -> Game {
  move = Move { turn_number: 0, strip_version: 0, word: "OX", slice: none }
  Game {
    ..timed(),
    plays: List.filled(200, after_move(timed(), "ann", move, Moment.epoch()).plays[0]),
  }
}

// Ann's turn is number 0, and the strip's version is 0. Each row has the faults of those below it,
// as far as one game can.
test "a word is refused first for its turn, and then for its strip" {
  (game, player, turn_number, strip_version, lasted, reason) = each(
    (full(), "bo", 1, 1, 3m, "That turn is already over. Your word wasn't played."),
    (full(), "bo", 0, 1, 3m, "The strip has changed since you wrote that"),
    (gathering(), "bo", 1, 1, 3m, "The strip has changed since you wrote that"),
    (full(), "bo", 0, 0, 3m, "The tray is full, so there are no more turns."),
    (gathering(), "bo", 1, 0, 3m, "The host hasn't started the game yet."),
    (paused(), "bo", 0, 0, 3m, "The game is paused."),
    (with_200_words(), "bo", 0, 0, 3m, "It isn't your turn."),
    (with_200_words(), "ann", 0, 0, 3m, "Your time has run out."),
    (with_200_words(), "ann", 0, 0, 0s, "A game can't have more than 200 words"),
    (timed(), "ann", 0, 0, 0s, "A slice has to cross at least two coils."),
  )
  move = Move { turn_number, strip_version, word: "OX", slice: be }
  expect after_move(game, player, move, Moment.epoch() + lasted) fails e
    and e.message.starts_with(reason)
}

test "a pass and a skip are refused first if there are no turns, and then for their turn" {
  (game, turn_number, to_pass, to_skip) = each(
    (full(), 1, "The tray is full", "The tray is full"),
    (gathering(), 1, "The host hasn't started", "The host hasn't started"),
    (paused(), 1, "That turn is already over.", "That turn is already over."),
    (paused(), 0, "The game is paused.", "Nobody can skip a turn in a game with a clock."),
    (timed(), 0, "It isn't your turn.", "Nobody can skip a turn in a game with a clock."),
    (started(), 0, "It isn't your turn.", "It's too soon to skip."),
  )
  now = Moment.epoch() + 3m
  expect after_pass(game, "bo", turn_number, now) fails e and e.message.starts_with(to_pass)
  expect after_skip(game, "bo", turn_number, now) fails e and e.message.starts_with(to_skip)
}

// ## With a clock

test "a turn runs out by itself, and its player's word is then refused" {
  play(() => {
    (ann, bo, cy) = three_friends(:three_minutes)
    ann.add("TOAST")
    wait(2m + 59s)
    expect ann.who_is_up() == "Bo"
    wait(6s)
    expect ann.who_is_up() == "Cy"
    expect bo.add("DOUGH") fails e and e.message == "It isn't your turn."
    cy.add("DOUGH")

    // His pass clears the count of missed turns.
    for friend in [copy ann, bo, cy, copy ann] { friend.pass() }
    wait(3m + 5s)
    expect ann.who_is_up() == "Cy" and ann.sitting_out() == []
  })
}

test "a peeling restarts the clock, and an outage costs just one turn" {
  play(() => {
    (ann, _, cy) = three_friends(:three_minutes)
    ann.add("TOAST")
    cy.dispute(0, :word)
    wait(2m)
    ann.settle(0, :word, :struck)
    wait(2m + 59s)
    expect ann.who_is_up() == "Bo" and ann.look().strip == "RASPBERRY"
    wait(6s)
    expect ann.who_is_up() == "Cy"

    kill()
    wait(1h)
    start([])
    expect scenarios.becomes_true(5s, () => ann.who_is_up() == "Ann")
    wait(2m + 59s)
    expect ann.who_is_up() == "Ann" and ann.sitting_out() == []
  })
}

test "a dispute doesn't stop the clock, but a full tray does, and has a day for disputes" {
  play(() => {
    (ann, bo, cy) = three_friends(:three_minutes)
    ann.add("MARSHMALLOWS")
    wait(2m)
    bo.dispute(0, :word)
    wait(65s)
    for friend in [copy cy, copy ann, copy bo] { friend.add("MARSHMALLOWS") }
    wait(23h + 59m)
    cy.dispute(3, :word)
    ann.settle(3, :word, :struck)
    wait(2m + 59s)
    expect ann.who_is_up() == "Cy"
    wait(6s)
    expect ann.who_is_up() == "Ann"
  })
}

test "from the instant that time is up, a word, a pass and a skip are all refused" {
  game = started(:taster, :one_day)
  move = Move { turn_number: 0, strip_version: 0, word: "JAM", slice: none }
  due = Moment.epoch() + 24h
  expect after_move(game, "ann", move, due - 1ms).player_up() == "bo"
  expect after_pass(game, "ann", 0, due - 1ms).player_up() == "bo"
  expect after_move(game, "ann", move, due) fails _
  expect after_pass(game, "ann", 0, due) fails _
  expect after_skip(game, "bo", 0, due) fails _
}

test "a turn runs out just once, even if the server crashes or its disk fails" {
  play(() => {
    (ann, _, _) = three_friends(:one_day)
    simulate(() => {
      move_clock(24h)
      wait(5s)
    })

    wait(2m)
    expect ann.who_is_up() == "Bo"
  })
}

test "a word that's played for someone is an ordinary turn, and only the one that it was typed for" {
  play(() => {
    (ann, bo, cy) = three_friends(:three_minutes)
    ann.add("TOAST")
    expect cy.autoplay(1, "DOUGH") fails e and e.message == "It isn't your turn."
    for friend in [copy bo, copy cy, copy ann] { friend.pass() }
    expect bo.autoplay(1, "DOUGH") fails e
      and e.message == "That turn is already over. Your word wasn't played."

    bo.autoplay(4, "DOUGH", her)
    expect ann.scores() == [0, 3, 0] and ann.who_is_up() == "Cy"

    // It isn't played again, even once it has been peeled off and Bo is up.
    cy.dispute(1, :word)
    ann.settle(1, :word, :struck)
    for friend in [cy, copy ann] { friend.pass() }
    expect bo.autoplay(4, "DOUGH") fails e
      and e.message == "That turn is already over. Your word wasn't played."
    expect ann.look().strip == "RASPBERRYTOAST" and ann.who_is_up() == "Bo"
  })
}

test "with no clock, the server plays no word for anyone" {
  play(() => {
    (ann, _, _) = three_friends()
    expect ann.autoplay(0, "TOAST") fails e and e.message.contains("no clock")
    expect ann.look().strip == "RASPBERRY" and ann.who_is_up() == "Ann"
  })
}

// ## Through the page

test "a player sees where their word lands and what their slice scores, and plays both"
    with test_tabs {
  play(() => {
    (ann, _, _) = three_friends()
    tab = at_table(ann)
    draft_toast(tab)
    expect drawn_rows(tab, 3)[2..6] == ["..RRYT.", "..ERAO.", "..BPSA.", "....TS."]
    expect tab.texts(css(".verdict")) == ["OAR crosses 3 coils."] and says(tab, "Room for 35 more")
    tab.click("Play for 3 points")
    expect tab.texts(css(".score")) == ["3", "0", "0"] and not tab.is_visible(word_field)
  })
}

test "a slice can be dragged, or picked with the keys" with test_tabs {
  play(() => {
    tab = at_table(three_friends().0)
    tab.type(word_field, "toast")
    tab.drag("T, row 3, column 6", "P, row 5, column 4")
    expect tab.texts(css(".verdict")) == ["TAP crosses 2 coils."]
      and tab.is_enabled("Play for 2 points")

    tab.press_in("A, row 5, column 6", "enter")
    for key in ["left", "up", "left", "down", "enter"] { tab.press(key) }
    expect tab.texts(css(".verdict")) == ["ASP crosses 2 coils."]
  })
}

test "a drag that ends on an empty cell leaves the chosen slice on the tray" with test_tabs {
  play(() => {
    tab = at_table(three_friends().0)
    draft_toast(tab)
    tab.hover("T, row 3, column 6")
    tab.pointer_down()
    tab.point_at(css(".picker"), 5.0, 5.0)
    tab.pointer_up()
    tab.hover("P, row 5, column 4")
    expect says(tab, "OAR crosses 3 coils.") and marked(tab, "sliced") == "RAO"
  })
}

// Places for the pointer, in cells from the tray's top left corner.
table Spot        | x: F64 | y: F64 {
  letter_t        | 5.5    | 2.5
  letter_a        | 4.5    | 3.5
  letter_p        | 3.5    | 4.5
  between_letters | 4.0    | 4.0
  empty_cell      | 0.5    | 0.5
  off_the_tray    | -0.3   | 3.5
}

fn point_to(tab: BrowserTab, spot: Spot) {
  cell = tab.bounding_box(css(".picker")).width / 7.0
  tab.point_at(css(".picker"), spot.x * cell, spot.y * cell)
}

test "however a drag ends, the tray shows the slice that would be played" with test_tabs {
  set_time_limit(2m)
  play(() => {
    tab = at_table(three_friends().0)
    for end in [Spot.letter_a, :between_letters, :empty_cell, :off_the_tray] {
      for is_interrupted in [false, true] {
        draft_toast(tab)
        point_to(tab, :letter_t)
        tab.pointer_down()
        point_to(tab, :letter_a)
        point_to(tab, end)

        // The browser's own menu keeps the page from hearing that the button was let go.
        if is_interrupted {
          tab.fire_event(css(".picker"), "contextmenu")
        } else {
          tab.pointer_up()
        }

        expected = if end is :letter_a and not is_interrupted { "TA" } else { "OAR" }
        for _ in 0..2 {
          expect tab.texts(css(".verdict .slice")) == [expected]
          expect marked(tab, "sliced").bytes.reversed() == expected.bytes
          point_to(tab, :letter_p)
        }

        if is_interrupted { tab.pointer_up() }
      }
    }
  })
}

test "the page circles the ends that would score, and explains a mistake" with test_tabs {
  play(() => {
    (ann, _, _) = three_friends()
    tab = at_table(ann)
    tab.type(word_field, "toast")
    tab.click("R, row 4, column 4")
    expect tab.count(css(".could-end")) == 2
    expect tab.count(css("#letter-10.could-end, #letter-12.could-end")) == 2
    tab.click("A, row 4, column 5")
    expect says(tab, "has to include a letter of your new word")
      and tab.is_disabled("Play the word")

    tab.click("Clear")
    tab.type(word_field, "café")
    tab.click("Play the word")
    expect says(tab, "A word is 2 to 12 letters") and ann.look().strip == "RASPBERRY"
  })
}

test "shortening the word under a slice breaks the slice, until it's long enough again"
    with test_tabs {
  play(() => {
    tab = at_table(three_friends().0)
    draft_toast(tab)
    tab.type(word_field, "t")
    expect says(tab, "A slice can't pass over an empty space.")
    tab.type(word_field, "tea")
    expect tab.texts(css(".verdict")) == ["EAR crosses 3 coils."]
  })
}

test "the page asks before a pass, or a word with no slice" with test_tabs {
  play(() => {
    (ann, bo) = nearly_full(he)
    anns = at_table(ann)
    anns.click("Pass")
    anns.click("Pass my turn")

    bos = at_table(bo)
    bos.type(word_field, "teacups")
    expect says(bos, "That fills the tray, with 1 letter trimmed off.")
    bos.click("Play the word")
    bos.click("Keep looking")
    expect bo.who_is_up() == "Bo"
    bos.click("Play the word")
    bos.click("Play it anyway")
    expect says(bos, "You win!") and bos.texts(css(".has-won .player-name")) == ["Bo"]
    expect bos.texts(css(".scoreboard small")) == ["host", "you"]
  })
}

test "when the strip changes under a draft, its slice is dropped and its player is warned"
    with test_tabs {
  play(() => {
    (ann, bo, _) = three_friends()
    ann.add("TOAST")
    bo.dispute(0, :word)
    tab = at_table(bo)
    tab.type(word_field, "dough")
    slice_her(tab)

    is_already_sent = each(false, true)
    if is_already_sent {
      tab.set_network(:late_request(2s))
      tab.click("Play for 3 points")
    }

    ann.settle(0, :word, :struck)
    wait(10s)
    expect says(tab, "Your word wasn't played.") == is_already_sent
    expect says(tab, "your letters now land elsewhere") and tab.value(word_field) == "dough"
    expect marked(tab, "sliced") == "" and drawn_rows(tab, 3)[2] == "..RRYD."
    expect bo.look().strip == "RASPBERRY"
  })
}

test "a word is played once, whatever the network does, and isn't offered again" with test_tabs {
  play(() => {
    (ann, bo, cy) = three_friends()
    tab = at_table(ann)
    draft_toast(tab)
    tab.set_network(each(:lost_request(1), :lost_reply(1), :repeat(5s)))
    tab.click("Play for 3 points")
    wait(45s)
    expect ann.look().strip == "RASPBERRYTOAST" and tab.texts(css(".score"))[0] == "3"

    bo.add("DOUGH")
    cy.pass()
    catch_up()
    expect tab.value(word_field) == "" and not says(tab, "land elsewhere")
  })
}

test "a typed word outlasts a reload, and can be sliced with a finger on a phone" with test_tabs {
  play(() => {
    (ann, _, _) = three_friends()
    tab = at_table(ann)
    tab.resize(390, 800)
    tab.type(word_field, "toast")
    tab.reload()
    expect marked(tab, "fresh") == "TOAST" and not says(tab, "land elsewhere")
    for target in ["O, row 4, column 6", "R, row 4, column 4", "Play for 3 points"] {
      tab.tap(target)
    }

    expect ann.scores() == [3, 0, 0]
  })
}

test "a timed turn begins with an empty field, even if the page missed the turns in between"
    with test_tabs {
  play(() => {
    (ann, bo, cy) = three_friends(:three_minutes)
    tab = at_table(ann)
    draft_toast(tab)
    tab.set_network(:offline)
    for friend in [ann, bo, cy] { friend.pass() }
    catch_up()
    expect tab.value(word_field) == "toast"
    tab.set_network(:ok)
    catch_up()
    expect says(tab, "Cy passed.") and tab.value(word_field) == "" and marked(tab, "sliced") == ""
  })
}

test "the host chooses a clock, which the game and its invitation show" with test_tabs {
  play(() => {
    (choice, shown) =
      each(("", "No clock"), ("3 minutes", "3 minutes per turn"), ("A day", "A day per turn"))
    client = joined("Ann")
    tab = client.open_tab("/games/new")
    tab.type("Name of the game", "Elevenses")
    if choice != "" { tab.click(choice) }
    tab.click("Create the game")
    ann = Friend { game_id: client.send(Server.games.mine())[0].id, client }
    expect tab.count(css(".countdown")) == 0
    for page in [tab, joined("Bo").open_tab("/join/{ann.look().invitation}")] {
      expect page.texts(css("hgroup p")) == ["Raspberry · Teatime tray, 7 × 7 · {shown}"]
    }
  })
}

test "everyone sees the countdown, even on a wrong clock, and then whose time ran out"
    with test_tabs, DeviceClock = WrongClock { ahead: each(0s, 10m, -10m) } {
  set_time_limit(2m)
  play(() => {
    (ann, bo, cy) = three_friends(:three_minutes)
    tabs = [at_table(ann), at_table(bo), at_table(cy)]
    ann.add("TOAST")
    wait(100s + 500ms)
    for tab in tabs { expect tab.texts(css(".countdown")) == ["1:20"] }
    wait(85s)
    for tab in tabs {
      expect says(tab, "Bo's time ran out.") and tab.texts(css(".countdown")) == ["2:55"]
    }
  })
}

test "a countdown doesn't have its game sent again" with test_tabs {
  play(() => {
    tab = at_table(three_friends(:three_minutes).0)
    wait(20s)
    expect tab.received_text().split_text("strip_version").list().size == 2
  })
}

test "the hint asks for a word only until one is typed" with test_tabs {
  play(() => {
    tab = at_table(three_friends().0)
    expect says(tab, "Type your word")
    tab.type(word_field, "toast")
    expect tab.texts(css(".verdict")) == ["Press the slice's first letter on the tray."]
  })
}

// All that a turn needs has to lie between the bars at the top and the bottom of a phone.
fn expect_turn_in_view(tab: BrowserTab) {
  (top, bottom) = (tab.bounding_box(css(".shell > header")), tab.bounding_box(css(".shell nav")))
  for part in [".countdown", ".tray", ".turn input", ".turn button.primary"] {
    box = tab.bounding_box(css(part))
    expect box.y >= top.height and box.y + box.height <= bottom.y
  }

  expect not tab.overflows_horizontally(css("html"))
}

test "with a clock, a whole turn fits on a phone, whatever its names and messages" with test_tabs {
  set_time_limit(2m)
  play(() => {
    host = hosting("W".repeat(33), each(:taster, :banquet), :one_day)
    bo = host.invite("Bo")
    host.start()
    host.add("MARSHMALLOWS")
    bo.add("OX")
    host.dispute(1, :word)
    tab = at_table(bo)
    tab.resize(390, 800)
    tab.scroll_by(css(".tray"), 0.0, 400.0)
    host.pass()
    catch_up()
    expect_turn_in_view(tab)

    tab.type(word_field, "gingerbreads")
    tab.click(css("#letter-24"))
    tab.click(css("#letter-0"))
    expect_turn_in_view(tab)

    tab.type(word_field, "café au lait")
    host.settle(1, :word, :struck)
    catch_up()
    tab.press_in(word_field, "enter")
    expect says(tab, "land elsewhere") and says(tab, "A word is 2 to 12 letters")
    expect_turn_in_view(tab)

    tab.type(word_field, "w".repeat(12))
    expect not says(tab, "land elsewhere") and says(tab, "WWWWWWWWWWWW will be played.")
    expect_turn_in_view(tab)
  })
}
