// A press that's meant for the turn's form reaches nothing else, if the form has just gone.
import test_tabs { BoundingBox, BrowserTab, css }
import server/scenarios { wait }
import ./bos_turn { after_toast, slice_her, word_field }
import ./main { play }
import ./scenes { oar, three_friends }
import ./screens { at_table }

with scenarios, test_tabs

table Device | width: Int | height: Int {
  phone      | 390        | 800
  desktop    | 1280       | 800
}

// Presses a point of the window, whatever is there.
fn Device.press(self, tab: BrowserTab, x: F64, y: F64) {
  page = tab.bounding_box(css("html"))
  if self is :phone {
    tab.finger_down(css("html"), x - page.x, y - page.y)
    tab.finger_up()
  } else {
    tab.point_at(css("html"), x - page.x, y - page.y)
    tab.pointer_down()
    tab.pointer_up()
  }
}

fn Device.press_middle(self, tab: BrowserTab, box: BoundingBox) {
  @press(tab, box.x + box.width / 2.0, box.y + box.height / 2.0)
}

fn is_asking(tab: BrowserTab) -> Bool { tab.count(css("dialog[open]")) > 0 }

test "once the word has been sent, a press on Pass or Clear doesn't sit its player out" {
  set_time_limit(2m)
  play(() => {
    (device, button) = each((Device.phone, "Pass"), (Device.desktop, "Clear"))
    game = after_toast(opens_at: 2m + 50s)
    began = game.ann.turn_began()
    game.tab.resize(device.width, device.height)
    game.tab.type(word_field, "DOUGH")
    game.pick_her()
    place = game.tab.bounding_box(button)
    game.ann.wait_until(began + 2m + each(57_250ms, 58s, 59_500ms))
    device.press_middle(game.tab, place)
    expect game.strip() == "RASPBERRYTOASTDOUGH" and game.ann.sitting_out() == []
    expect not is_asking(game.tab)

    game.ann.wait_until(began + 3m + 5s)
    device.press_middle(game.tab, game.tab.bounding_box("Sit out"))
    expect game.ann.sitting_out() == ["Bo"]
  })
}

test "while the word is on its way, a host's tap on Play doesn't reach a dispute" {
  set_time_limit(2m)
  play(() => {
    (ann, bo, cy) = three_friends(:three_minutes)
    ann.pass()
    bo.pass()
    cy.add("TOAST", oar)
    bo.dispute(0, :slice)
    began = ann.turn_began()
    wait(2m + 50s)
    tab = at_table(ann)
    tab.resize(390, 800)
    tab.type(word_field, "DOUGH")
    slice_her(tab)
    place = tab.bounding_box("Play for 3 points")
    tab.set_network(:late_request(300ms))
    ann.wait_until(began + 2m + 57_200ms)
    Device.phone.press_middle(tab, place)
    wait(1s)
    expect ann.look().strip == "RASPBERRYTOASTDOUGH" and not is_asking(tab)
    expect ann.look().plays[0].disputes[0].outcome is :open
  })
}
