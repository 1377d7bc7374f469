// A press that's meant for the turn's form reaches nothing else, if the form has just gone.
import test_tabs { BoundingBox, BrowserTab, css }
import server/scenarios { wait }
import ../share/words { Word }
import ./bos_turn { after_toast }
import ./main { play }
import ./scenes { Friend, oar, three_friends }
import ./screens { at_table, slice_her, word_field }

with scenarios, test_tabs

table Device | width: Int | height: Int {
  phone      | 390        | 800
  desktop    | 1280       | 800
}

// Presses a point of the window, whatever is there.
fn Device.press(self, tab: BrowserTab, x: F64, y: F64) {
  page = tab.bounding_box(css("html"))
  if self is :phone {
    tab.finger_down(css("html"), x - page.x, y - page.y)
    tab.finger_up()
  } else {
    tab.point_at(css("html"), x - page.x, y - page.y)
    tab.pointer_down()
    tab.pointer_up()
  }
}

fn Device.press_middle(self, tab: BrowserTab, box: BoundingBox) {
  @press(tab, box.x + box.width / 2.0, box.y + box.height / 2.0)
}

fn is_asking(tab: BrowserTab) -> Bool { tab.count(css("dialog[open]")) > 0 }

test "once the word has been sent, a press on Pass or Clear doesn't sit its player out" {
  set_time_limit(2m)
  play(() => {
    (device, button) = each((Device.phone, "Pass"), (Device.desktop, "Clear"))
    game = after_toast(opens_at: 2m + 50s)
    began = game.ann.turn_began()
    game.tab.resize(device.width, device.height)
    game.draft_dough()
    place = game.tab.bounding_box(button)
    game.ann.wait_until(began + 2m + each(57_250ms, 58s, 59_500ms))
    device.press_middle(game.tab, place)
    expect game.strip() == "RASPBERRYTOASTDOUGH" and game.ann.sitting_out() == []
    expect not is_asking(game.tab)

    game.ann.wait_until(began + 3m + 5s)
    device.press_middle(game.tab, game.tab.bounding_box("Sit out"))
    expect game.ann.sitting_out() == ["Bo"]
  })
}

test "with no clock too, a form that goes leaves Sit out dead for a moment" {
  play(() => {
    game = after_toast(:no_clock)
    game.tab.type(word_field, "DOUGH")
    game.bo.pass()
    wait(500ms)
    expect not game.tab.is_visible(word_field)
    Device.desktop.press_middle(game.tab, game.tab.bounding_box("Sit out"))
    wait(2s)
    expect game.ann.sitting_out() == []
    Device.desktop.press_middle(game.tab, game.tab.bounding_box("Sit out"))
    expect game.ann.sitting_out() == ["Bo"]
  })
}

test "while the word is on its way, a host's tap on Play doesn't reach a dispute" {
  set_time_limit(2m)
  play(() => {
    (ann, bo, cy) = three_friends(:three_minutes)
    ann.pass()
    bo.pass()
    cy.add("TOAST", oar)
    bo.dispute(0, :slice)
    began = ann.turn_began()
    wait(2m + 50s)
    tab = at_table(ann)
    tab.resize(390, 800)
    tab.type(word_field, "DOUGH")
    slice_her(tab)
    place = tab.bounding_box("Play for 3 points")
    tab.set_network(:late_request(300ms))
    ann.wait_until(began + 2m + 57_200ms)
    Device.phone.press_middle(tab, place)
    wait(1s)
    expect ann.look().strip == "RASPBERRYTOASTDOUGH" and not is_asking(tab)
    expect ann.look().plays[0].disputes[0].outcome is :open
  })
}

// The ways in which a form goes, and what then takes its place.
type Ending =
  | word_sent
  | word_held_up
  | word_fills_tray
  | word_pauses_game
  | turn_comes_back
  | time_runs_out
  | played_by_hand

// Presses each control that now lies where the form was, and expects that none of them hears it.
fn expect_no_control_in(area: BoundingBox, device: Device, tab: BrowserTab, host: Friend) {
  (game, screen) = (host.look(), tab.screen())
  for box in tab.bounding_boxes(css(".game :is(a, button)")).filter(it => it.overlaps(area)) {
    (left, right) = (max(box.x, area.x), min(box.x + box.width, area.x + area.width))
    (top, bottom) = (max(box.y, area.y), min(box.y + box.height, area.y + area.height))
    device.press(tab, (left + right) / 2.0, (top + bottom) / 2.0)
    expect host.look() == game and tab.screen() == screen
  }
}

test "however the form goes, a press that's on its way to any part of it does nothing" {
  set_time_limit(3m)
  play(() => {
    (device, ending) = (each(Device.all), each(Ending.all))
    (ann, bo, cy) = three_friends(:three_minutes)
    word: Word = if ending is :word_fills_tray { "MARSHMALLOWS" } else { "OX" }
    for friend in [copy ann, copy bo, copy cy] { friend.add(word) }
    bo.dispute(2, :word)
    if ending is :word_pauses_game {
      for friend in [copy bo, copy cy] { friend.sit_out() }
    }

    deadline = ann.turn_began() + 3m
    ann.wait_until(deadline - 8s)
    tab = at_table(ann)
    tab.resize(device.width, device.height)
    if ending is not :time_runs_out { tab.type(word_field, "DOUGH") }
    form = tab.bounding_box(css("form.turn"))
    if ending is :word_held_up { tab.set_network(:late_request(1500ms)) }
    if ending is :played_by_hand {
      ann.wait_until(deadline - 5s)
      tab.click("Play the word")
      tab.click("Play it anyway")
    }

    times_left: List<Duration> = match ending {
      :played_by_hand => [4300ms]
      :time_runs_out => [-200ms, -900ms]
      else => [2900ms, 1400ms, 100ms]
    }

    for left in times_left {
      ann.wait_until(deadline - left)
      expect_no_control_in(form, device, tab, ann)
      if ending is :turn_comes_back and left == 2900ms {
        for friend in [copy bo, copy cy] { friend.pass() }
      }
    }

    ann.wait_until(deadline + 2s)
    tab.click("It stands")
    expect is_asking(tab)
  })
}
