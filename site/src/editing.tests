import test_tabs { BrowserTab, css, open_tab }
import ./helpers { clips, dials, drag_hours, example_hours, open_wide, scrub_to_hour }

with test_tabs

// The home plan's sleep in Los Angeles. The ride ends at 14:30, and a nap starts at 04:00.
const night = "Sleep, Mon 15:00 – Mon 23:00"

fn home_clip(label: Str) -> Text { css("[data-strategy=home] .clip", showing: label) }

fn second_sleep(tab: BrowserTab) -> Text { clips(tab, "home", "sleep")[1] }

test "a dragged clip moves in one step, which can be undone and redone" {
  tab = open_wide()
  drag_hours(tab, 33.0, 35.0)
  expect second_sleep(tab) == "Sleep, Mon 17:00 – Tue 01:00"
  tab.pointer_up()
  expect clips(tab, "adapt", "sleep")[1] == "Sleep, Mon 22:00 – Tue 06:00"
  tab.click("Undo")
  expect second_sleep(tab) == night and tab.is_disabled("Undo")
  tab.click("Redo")
  tab.reload()
  expect second_sleep(tab) == "Sleep, Mon 17:00 – Tue 01:00"
}

test "a trim stops at the hotel's door, and at the next clip" {
  tab = open_wide()
  drag_hours(tab, 29.0, 20.0)
  tab.pointer_up()
  drag_hours(tab, 37.0, 50.0)
  tab.pointer_up()
  expect second_sleep(tab) == "Sleep, Mon 14:30 – Tue 04:00"
}

test "a click selects a clip, and changes nothing" {
  tab = open_wide()
  drag_hours(tab, 33.0, 33.1)
  tab.pointer_up()
  expect tab.texts(css(".inspector strong")) == ["Sleep, 8 h"]
  expect tab.is_disabled("Undo") and tab.count(css(".origin", text: "Suggested plan")) == 2
}

test "Escape gives up a drag, however far the pointer goes on" {
  tab = open_wide()
  drag_hours(tab, 33.0, 35.0)
  tab.press("escape")
  tab.point_at(css(".roster"), 400.0, 10.0)
  tab.pointer_up()
  expect second_sleep(tab) == night and tab.is_disabled("Undo")
}

test "an interrupted touch gives up its drag" {
  tab = open_wide()
  tab.tap(home_clip(night))
  tab.finger_down(home_clip(night), 40.0, 10.0)
  tab.finger_move(css("[data-strategy=home] .lane.rest"), 370.0, 10.0)
  expect second_sleep(tab) != night
  tab.cancel_touch()
  expect second_sleep(tab) == night
}

test "another tab's change ends a drag here, and isn't lost" {
  set_time_limit(120s)  // Two tabs draw each change.
  (tab, other) = (open_wide(), open_wide())
  drag_hours(tab, 33.0, 35.0)
  other.press_in(home_clip("Nap, Tue 04:00"), "delete")
  tab.pointer_up()
  expect second_sleep(tab) == night and clips(tab, "home", "nap").size == 2
  expect tab.is_disabled("Undo")
}

test "the keys and the buttons move and trim by a quarter of an hour" {
  tab = open_wide()
  tab.press_in(home_clip(night), "right")
  tab.press("shift+right")
  tab.press("alt+left")
  expect second_sleep(tab) == "Sleep, Mon 15:00 – Mon 23:30"
  tab.click("Start later")
  tab.click("End earlier")
  expect second_sleep(tab) == "Sleep, Mon 15:15 – Mon 23:15"
}

test "deleting a nap shows on the dials, and a second Delete takes nothing else" {
  tab = open_wide()
  expect dials(tab, "home")[1] == "33"
  tab.press_in(home_clip("Nap, Thu 04:00"), "delete")
  tab.press("delete")

  // Two hours that paid off 3 each now add 2 each.
  expect dials(tab, "home")[1] == "43" and dials(tab, "adapt")[1] == "24"
  expect clips(tab, "home", "nap").size == 2
  tab.click("Reset to the suggestion")
  expect dials(tab, "home")[1] == "33"
}

test "a clip is added at the playhead, and daylight after dark says so" {
  tab = open_wide()
  scrub_to_hour(tab, 32)
  tab.click("Home time: add daylight")
  expect clips(tab, "home", "daylight").has("Daylight, Mon 18:00 – Mon 20:00")
  expect tab.texts(css(".caveat")) == ["2 h is after dark or asleep"]
  scrub_to_hour(tab, 38)
  tab.click("Home time: add nap")
  expect clips(tab, "home", "nap").has("Nap, Tue 00:00 – Tue 01:30")
}

test "a lane with no room left says so" {
  set_time_limit(120s)  // It adds twenty clips.
  tab = open_wide()
  for _ in 0..20 { tab.click("Adapting: add sleep") }
  expect tab.is_visible("There's no free time left for that. Trim another clip first.")
}

const first_night = "Sleep, Sun 23:00 – Mon 07:00"
const tokyo_night = "Sleep, Wed 15:00 – Wed 23:00"

test "after an Undo, Delete takes the clip that's selected" {
  tab = open_wide()
  tab.press_in(home_clip(first_night), "delete")
  tab.click(home_clip(tokyo_night))
  tab.press("ctrl+z")
  tab.press("delete")
  expect not clips(tab, "home", "sleep").has(tokyo_night) and clips(tab, "home", "nap").size == 3
}

// Leaves Tokyo's sleep clicked, and then moves it in the list of clips, or takes it away.
fn shift_clips_each_way(tab: BrowserTab) {
  tab.press_in(home_clip(first_night), "delete")
  match each("undo", "redo", "other tab", "deselected") {
    "undo" => tab.press_in(home_clip(tokyo_night), "ctrl+z")
    "redo" => {
      tab.click("Undo")
      tab.press_in(home_clip(tokyo_night), "ctrl+shift+z")
    }
    "other tab" => {
      tab.click(home_clip(tokyo_night))
      open_wide().press_in(home_clip(night), "delete")
    }
    else => {
      tab.press_in(home_clip(tokyo_night), "right")
      for _ in 0..2 { tab.press("ctrl+z") }
    }
  }
}

test "however the clips have shifted, a key changes the one that's shown as selected, and no other" {
  set_time_limit(120s)  // Some of its runs open a second tab.
  tab = open_wide()
  shift_clips_each_way(tab)
  (before, selected) =
    (tab.texts(css(".clip .sr-only")), tab.texts(css(".clip[aria-pressed=true] .sr-only")))
  key = each("delete", "right", "alt+right")
  tab.press(key)
  after = tab.texts(css(".clip .sr-only"))
  expect before.filter(clip => after.count(it => it == clip) < before.count(it => it == clip))
    == selected

  // The focus and the selection are together again.
  expect tab.count(css(".clip[aria-pressed=true]:focus")) == tab.count(css(".clip:focus"))
}
