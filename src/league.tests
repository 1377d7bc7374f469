import test_tabs { css }
import server/scenarios { wait }
import ./main { play }
import ./scenes { errs, he, her, hosted_by, hosting, nearly_full, oar, three_friends }
import ./screens { says }

test "the league adds up just the finished games that its reader was in" with scenarios, test_tabs {
  play(() => {
    // Bo wins 2 to 0, since Ann's slice is struck out.
    (ann, bo) = nearly_full(he)
    ann.add("TEACUPS", errs)
    bo.dispute(2, :slice)
    expect says(ann.client.open_tab("/league"), "Fill a tray, and its players will appear here.")
    ann.settle(2, :slice, :struck)

    // Bo and Cy tie at 3, without Ann.
    host = hosted_by(bo.client, "Bo", :taster)
    cy = host.invite("Cy")
    host.start()
    host.add("TOAST", oar)
    cy.add("DOUGH", her)
    host.add("TEACUPS")

    expect ann.client.open_tab("/league").texts(css("tbody tr"))
      == ["Bo 1 1 2 HE 2 points", "Ann 0 1 0 None yet"]
    expect bo.client.open_tab("/league").texts(css("tbody tr"))
      == ["Bo 2 2 5 OAR 3 points", "Cy 1 1 3 HER 3 points", "Ann 0 1 0 None yet"]
  })
}

test "points decide between players who have won equally often" with scenarios, test_tabs {
  play(() => {
    (ann, bo, cy) = three_friends()
    ann.add("TOAST")
    bo.add("DOUGH", he)
    cy.add("TEACUPS", errs)
    for friend in [copy ann, bo] { friend.add("MARSHMALLOWS") }

    tab = ann.client.open_tab("/league")
    expect tab.texts(css("thead tr")) == ["Player Wins Games Points Best slice"]
    expect tab.texts(css("tbody tr"))
      == ["Cy 1 1 3 ERRS 3 points", "Bo 0 1 2 HE 2 points", "Ann 0 1 0 None yet"]
  })
}

test "a game with a clock isn't counted for someone with no word, even a host who shares the win"
    with scenarios, test_tabs {
  play(() => {
    has_clock = each(true, false)
    ann = hosting("Ann", :taster, if has_clock { :one_day } else { :no_clock })
    bo = ann.invite("Bo")
    ann.start()
    for _ in 0..2 {
      ann.pass()
      bo.add("MARSHMALLOWS")
    }

    expect ann.winners() == ["Ann", "Bo"]
    rows: List<Text> = ["Ann 1 1 0 None yet", "Bo 1 1 0 None yet"]
    for friend in [ann, bo] {
      expect friend.client.open_tab("/league").texts(css("tbody tr"))
        == rows[if has_clock { 1 } else { 0 }..]
    }
  })
}

test "a ruling changes a game's result and the league, even once its rematch has begun"
    with scenarios, test_tabs {
  play(() => {
    (ann, bo) = nearly_full(he)
    ann.add("TEACUPS", errs)
    expect ann.winners() == ["Ann"] and ann.scores() == [3, 2]
    rematch = ann.rematch()
    bo.beside(rematch).accept()
    rematch.start()

    wait(23h)
    bo.dispute(2, :slice)
    ann.settle(2, :slice, :struck)
    expect bo.winners() == ["Bo"] and rematch.who_is_up() == "Bo"
    expect bo.client.open_tab("/league").texts(css("tbody tr"))
      == ["Bo 1 1 2 HE 2 points", "Ann 0 1 0 None yet"]
  })
}
