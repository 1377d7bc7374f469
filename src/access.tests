import server/access_test { Customer }
import server/scenarios { Reply, TestClient, anonymous, checkpoint, wait }
import server/two_worlds
import ./account { joined, mailed_code, signed_in }
import ./main { play }
import ./people { invited }
import ./scenes { Friend, he, hosted_by, hosting, nearly_full, oar }
import ./turns { Move }
import ./absence
import ./lobby
import ./reset

// This fails if a user can see or change what's another's, or use what's only for staff. It finds
// each export by itself.
test "each route keeps users apart" with scenarios {
  set_time_limit(5m)
  access_test.run(play, set_up_users, [
    :shared("/_calls/account/join"),
    :shared("/_calls/reset/*"),

    // An invitation works for whoever has its code, and sitting down makes them a player.
    :shared_input("/_calls/lobby/invitation /_calls/lobby/sit_down", "code"),
    :grants_access("/_calls/lobby/sit_down"),
  ])
}

// These play a scene twice, changing only a secret, and fail if any route then sends an outsider
// something different.
test "an outsider can't tell what's been played in a game" with scenarios {
  set_time_limit(5m)
  two_worlds.run(play, worlds => {
    ann = hosting("Ann")
    bo_id = ann.invite("Bo").look().players[1].id
    ann.start()
    outsiders: List<TestClient> = [hosting("Mal").client, signed_in("admin"), anonymous()]
    _ = worlds.secretly_either(
      owner: ann.client,
      outsiders: outsiders,
      () => post_first_word(ann.client, ann.game_id, "TOAST"),
      () => post_first_word(ann.client, ann.game_id, "JAM"),
    )
    for outsider in outsiders {
      _ = post_first_word(outsider, ann.game_id, "TEA")
      post_autoplay(outsider, ann.game_id)
      _ = outsider.post_call(Server.lobby.remove_player(ann.game_id, bo_id))
      _ = outsider.post_call(Server.lobby.rematch(ann.game_id))
      post_absence(outsider, ann.game_id)
    }

    reset_a_password()
  })
}

// Bo's league and his finished game both have Ann in them, and that game links to its rematch.
test "a player who has left a rematch can't tell how it ended" with scenarios {
  set_time_limit(5m)
  two_worlds.run(play, worlds => {
    (ann, bo) = nearly_full(he)
    ann.add("TEACUPS")
    host = Friend { ..ann, game_id: ann.client.send(Server.lobby.rematch(ann.game_id)) }
    bo.client.send(Server.lobby.leave(host.game_id))
    cy = host.invite("Cy")
    host.start()
    host.add("TOAST", oar)
    last_word = Move { turn_number: 1, strip_version: 1, word: "GINGERBREAD", slice: none }
    _ = worlds.secretly(
      owner: cy.client,
      outsiders: [copy bo.client],
      () => cy.client.post_call(Server.turns.add_word(cy.game_id, last_word)),
    )
    _ = bo.client.post_call(Server.turns.add_word(cy.game_id, last_word))
    _ = bo.client.post_call(Server.turns.skip(cy.game_id, 1))
    post_autoplay(bo.client, cy.game_id)
    post_absence(bo.client, cy.game_id)
    reset_a_password()
  })
}

// This shows the test a real code, which it can't make up.
fn reset_a_password() {
  _ = joined("di")
  since = checkpoint()
  anonymous().send(Server.reset.send_link("di@example.com"))
  anonymous().send(Server.reset.set_password(mailed_code("di", since), "another-password"))
}

fn post_first_word(client: TestClient, game_id: Str, word: Str) -> Reply {
  move = Move { turn_number: 0, strip_version: 0, word, slice: none }
  client.post_call(Server.turns.add_word(game_id, move))
}

fn post_autoplay(client: TestClient, game_id: Str) {
  move = Move { turn_number: 1, strip_version: 1, word: "TEA", slice: none }
  _ = client.post_call(Server.turns.autoplay(game_id, move))
}

fn post_absence(client: TestClient, game_id: Str) {
  _ = client.post_call(Server.absence.sit_out(game_id))
  _ = client.post_call(Server.absence.come_back(game_id))
  _ = client.post_call(Server.absence.play_on(game_id))
}

test "only staff can tell what a member's email address is" with scenarios {
  set_time_limit(5m)
  two_worlds.run(play, worlds => {
    (admin, (bo, _)) = (signed_in("admin"), invited("bo"))
    _ = worlds.secretly_either(
      owner: admin,
      outsiders: [bo, anonymous()],
      () => admin.post_call(Server.people.invite("Ann", "ann@example.com", :member)),
      () => admin.post_call(Server.people.invite("Ann", "amy@example.com", :member)),
    )
    for outsider in [bo, anonymous()] {
      _ = post_first_word(outsider, "no-such-game", "TEA")
      post_autoplay(outsider, "no-such-game")
      post_absence(outsider, "no-such-game")
    }
  })
}

// List what a lower role may use after `except`, so that a route that's added later is refused too.
const only_for_admins = """
  /_calls/people/* except /_calls/people/list /_calls/people/invite /_calls/people/withdraw
  /_calls/people/set_disabled
  """

// This is called for each of two users, on one server. If the test can't make an export work, it
// prints a line to add here, and a release waits for that.
fn set_up_users(name: Str) -> Customer {
  (user, signed_out, admin) = (joined(name), joined("old-{name}"), signed_in("admin"))
  expect signed_out.post("/_calls/sign_out", "").status() == 204
  ((clerk, _), (leaver, leaver_id)) =
    (invited("clerk-{name}", :staff), invited("left-{name}", :staff))
  friend = joined("pal-{name}")
  play_a_little(hosted_by(user, name), friend, leaver)
  play_to_a_rematch(hosted_by(user, name, :taster, :one_day), friend)
  Customer {
    people: [user, friend],
    staff: [copy admin, copy clerk],  // They may see every user's data.
    staff_only: ["/_calls/people/*"],
    refused: [(signed_out, "/_calls/account/my_name"), (clerk, only_for_admins)],
    leavers: [(leaver, admin.new_call(Server.people.set_disabled(leaver_id, true)))],
  }
}

// Sends each mutation once, since the tests can't make up requests that fit the game so far.
fn play_a_little(host: Friend, friend: TestClient, third: TestClient) {
  id = host.game_id
  host.seat(friend).client.send(Server.lobby.leave(id))
  host.client.send(Server.lobby.remove_player(id, host.seat(friend).look().players[1].id))
  (guest, other) = (host.seat(friend), host.seat(third))
  host.start()
  host.add("TOAST", oar)
  guest.pass()
  wait(24h, jumps: 1)
  host.skip()
  guest.dispute(0, :slice)
  host.settle(0, :slice, :stands)
  guest.sit_out()
  other.sit_out()
  host.pass()
  wait(24h, jumps: 1)
  host.play_on()
  guest.come_back()
}

fn play_to_a_rematch(host: Friend, friend: TestClient) {
  guest = host.seat(friend)
  host.start()
  host.add("GINGERBREAD")
  guest.autoplay(1, "SCONE")
  guest.beside(host.rematch()).accept()
}
