import test_tabs
import server/scenarios { Checkpoint, checkpoint, kill, last_as_reply, set_peer, start, wait }
import ./account { joined, signed_in }
import ./game { gathering }
import ./main { play }
import ./people
import ./scenes { he, hosted_by, nearly_full, three_friends }
import ./screens { catch_up }

with scenarios

// How many mails Ann, Bo and Cy have had.
fn mails(since: Checkpoint) -> List<Int> {
  ["Ann", "Bo", "Cy"].map(name => since.outgoing_calls("MAIL {name}@example.com").size)
}

test "a turn that has lasted an hour brings one mail, unless reminders are off" with test_tabs {
  play(() => {
    (ann, bo, cy) = three_friends(:one_day)
    cy.client.send(Server.reminders.choose(false))
    since = checkpoint()
    wait(10m)
    ann.add("TOAST")
    wait(59m)
    expect mails(since) == [0, 0, 0]
    wait(6m)
    expect mails(since) == [0, 1, 0]

    reminder = last_as_reply(since.outgoing_calls("MAIL"))
    expect reminder.header("subject") == "Your turn in Ann's roll"
    path = reminder.body.lines()[0].strip_prefix("https://app.example") else panic("it's a link")
    tab = bo.client.open_tab(path)
    expect tab.title() == "Your turn · Ann's roll"
    tab.close()

    cy.dispute(0, :word)
    ann.settle(0, :word, :struck)
    wait(2h)
    bo.pass()
    wait(23h + 59m)
    expect ann.skip() fails e and e.message == "Nobody can skip a turn in a game with a clock."
    expect ann.who_is_up() == "Cy"
    wait(2m)
    expect ann.who_is_up() == "Ann" and mails(since) == [0, 1, 0]
  })
}

test "reminders are turned off and on again on the account page" with test_tabs {
  play(() => {
    (ann, bo) = nearly_full(he)
    since = checkpoint()
    switch = "Email me when my turn has lasted an hour"
    for was_on in [true, false] {
      tab = ann.client.open_tab("/account")
      expect tab.is_checked(switch) == was_on
      tab.click(switch)
      catch_up()
      expect tab.is_checked(switch) != was_on
      tab.close()
      wait(2h)
      expect mails(since) == [0, 0, 0]
    }

    for friend in [ann, bo] { friend.pass() }
    wait(61m)
    expect mails(since) == [1, 0, 0]
  })
}

test "a full tray brings no reminder, until an hour after it's reopened" {
  play(() => {
    (ann, bo) = nearly_full(he)
    ann.add("TEACUPS")
    since = checkpoint()
    wait(2h)
    bo.dispute(2, :word)
    ann.settle(2, :word, :struck)
    wait(59m)
    expect mails(since) == [0, 0, 0]

    // Another peeling doesn't put it off.
    ann.dispute(1, :word)
    ann.settle(1, :word, :struck)
    wait(2m)
    expect mails(since) == [0, 1, 0]
  })
}

test "play goes on while mail is down, and a reminder comes late only if its turn isn't over" {
  play(() => {
    (ann, _, _) = three_friends()
    since = checkpoint()
    set_peer("smtp", :down)
    wait(2h)
    ann.add("TOAST")
    wait(2h)
    set_peer("smtp", :ok)
    wait(1h)
    expect mails(since) == [0, 1, 0]
  })
}

test "nobody is reminded of a turn that ran out in an outage" {
  play(() => {
    _ = three_friends(:three_minutes)
    since = checkpoint()
    kill()
    wait(2h)
    start([])
    wait(1m)
    expect mails(since) == [0, 0, 0]
  })
}

test "a disabled account gets no reminder" {
  play(() => {
    (ann, bo, _) = three_friends()
    signed_in("admin").send(Server.people.set_disabled(ann.look().players[0].id, true))
    since = checkpoint()
    wait(24h)
    bo.skip()
    wait(61m)
    expect mails(since) == [0, 1, 0]
  })
}

test "a reminder outlasts a restart, and doesn't come again after another" {
  play(() => {
    _ = three_friends()
    since = checkpoint()
    for _ in 0..2 {
      kill()
      wait(2h)
      start([])
      wait(1m)
      expect mails(since) == [1, 0, 0]
    }
  })
}

test "no name for a game stops its reminder, or sends it to someone else" {
  play(() => {
    ann = hosted_by(
      joined("Ann"),
      each("Thé 🍰", "Tea\r\nBcc: cy@example.com", "Tea\u{0}\u{7f}\u{85}\u{2028}"),
    )
    _ = ann.invite("Bo")
    ann.start()
    since = checkpoint()
    wait(61m)
    expect mails(since) == [1, 0, 0]
  })
}

test "a turn that was saved before there were reminders gets none" {
  expect Game { ..gathering(), turn: Turn { number: 0, since: Moment.epoch() } }.remind_at() is none
}
