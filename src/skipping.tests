// With no clock, a turn that has lasted a day can be skipped.
import test_tabs
import server/scenarios { move_clock, wait }
import ./main { play }
import ./scenes { hosting, three_friends }
import ./screens { at_table, catch_up, says }

with scenarios

test "after a day any other player may skip a turn, whether guest or host" {
  play(() => {
    (ann, bo, cy) = three_friends()
    expect ann.skip() fails e and e.message.contains("pass instead")
    wait(23h)
    expect cy.skip() fails e and e.kind is :forbidden
    wait(1h)
    cy.skip()
    expect bo.who_is_up() == "Bo"
    expect cy.skip() fails e and e.kind is :forbidden
    wait(24h)
    ann.skip()
    expect bo.who_is_up() == "Cy"
  })
}

test "the player after one who was skipped gets a day of their own" {
  play(() => {
    (ann, _, cy) = three_friends()
    ann.add("TOAST")
    wait(25h)
    ann.skip()
    expect ann.skip() fails e and e.kind is :forbidden
    cy.add("DOUGH")
    expect ann.look().strip == "RASPBERRYTOASTDOUGH"
  })
}

// ## Through the page

test "a host can't take every turn, since a skip is neither offered nor accepted for a day"
    with test_tabs {
  play(() => {
    ann = hosting("Ann", :taster)
    bo = ann.invite("Bo")
    ann.start()
    ann.add("MARSHMALLOWS")
    expect ann.skip() fails e and e.message.contains("A turn has to last a day first.")
    at_once = at_table(ann)
    expect bo.who_is_up() == "Bo" and not at_once.is_visible("Skip their turn")

    at_once.close()  // Waiting with an open tab would take real time.
    wait(23h + 59m)
    expect ann.skip() fails e and e.message.contains("A turn has to last a day first.")
    tab = at_table(ann)
    expect bo.who_is_up() == "Bo" and not tab.is_visible("Skip their turn")

    wait(2m)
    tab.click("Skip their turn")
    tab.click("Skip it")
    expect bo.who_is_up() == "Ann"
  })
}

test "a skip is explained to the others, and the next is offered only after another day"
    with test_tabs {
  play(() => {
    (ann, bo, _) = three_friends()
    ann.pass()
    wait(24h)
    (anns, bos) = (at_table(ann), at_table(bo))
    expect says(bos, "Ann passed.")
    anns.click("Skip their turn")
    anns.click("Skip it")
    catch_up()
    expect says(bos, "Bo's turn was skipped.") and not bos.is_visible("Skip their turn")

    // Waiting with open tabs would take real time.
    for tab in [anns, bos] { tab.close() }
    wait(24h)
    expect at_table(bo).is_visible("Skip their turn")
  })
}

test "the question about a skip is withdrawn once its player has played" with test_tabs {
  play(() => {
    (ann, bo, _) = three_friends()
    ann.pass()
    wait(24h)
    tab = at_table(ann)
    tab.click("Skip their turn")
    bo.add("TOAST")
    catch_up()
    expect not tab.is_visible("Skip it") and ann.who_is_up() == "Cy"
  })
}

test "a skip that's confirmed too late doesn't fall on the next player" with test_tabs {
  play(() => {
    (ann, bo, _) = three_friends()
    ann.pass()
    wait(24h)
    tab = at_table(ann)
    tab.click("Skip their turn")

    // By the time that Ann's page hears of Bo's word, Cy's turn can be skipped too.
    tab.set_network(:offline)
    bo.add("TOAST")
    move_clock(24h)
    tab.set_network(:ok)
    wait(1m)
    expect says(tab, "Cy's turn")
    tab.click("Skip it")
    expect says(tab, "That turn is already over.") and ann.who_is_up() == "Cy"
  })
}
