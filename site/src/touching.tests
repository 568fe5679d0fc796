// Tapping and dragging clips and breaks with a finger, on a phone.
import test_tabs { BrowserTab, css, open_blank_tab }
import ./helpers {
  are_both_suggested, clips, example_hours, has_peaks, pick_example, saved, singapore,
}

with test_tabs

const tokyo_sleep = css("#clip-home-3")

fn open_phone() -> BrowserTab {
  tab = open_blank_tab()
  tab.add_touch_screen()
  tab.resize(390, 844)
  tab.visit("/")
  tab
}

// Puts a finger on the middle of something, slides it to each of these pixels from there, and lifts
// it.
fn touch(tab: BrowserTab, target: Str, path: [(F64, F64)]) {
  box = tab.bounding_box(target)
  tab.finger_down(target, box.width / 2.0, box.height / 2.0)

  // The target may move with the finger, so each point is measured from the roster row.
  (pressed, row) = (tab.bounding_box(target), tab.bounding_box(css(".roster")))
  (x, y) = (pressed.x + box.width / 2.0 - row.x, pressed.y + box.height / 2.0 - row.y)
  for (right, down) in path { tab.finger_move(css(".roster"), x + right, y + down) }
  tab.finger_up()
}

fn selected(tab: BrowserTab) -> List<Text> { tab.texts(css(".clip[aria-pressed=true] .sr-only")) }

test "a tap that slips only selects a sleep, and a longer drag then moves it" {
  tab = open_phone()
  for _ in 0..2 {
    touch(tab, tokyo_sleep, [(6.0, 0.0)])
    expect selected(tab) == ["Sleep, Wed 15:00 – Wed 23:00"]
    expect are_both_suggested(tab) and has_peaks(tab, 74, 67)
  }

  touch(tab, tokyo_sleep, [(19.0, 0.0)])
  expect selected(tab) == ["Sleep, Wed 18:00 – Thu 02:00"]
}

test "a tap that slips leaves a break where it is" {
  tab = open_phone()
  pick_example(tab, singapore)
  touch(tab, css("#break-home-1-0"), [(each(-6.0, 6.0), 0.0)])
  expect clips(tab, "home", "bunk")[1] == "Bunk break, Thu 22:15 – Fri 03:15"
  expect selected(tab) == ["Bunk break, Thu 22:15 – Fri 03:15"]
}

test "a finger moves a selected break in both plans, as one step that leaves them suggested" {
  tab = open_phone()
  pick_example(tab, singapore)
  tab.tap(css("#break-home-1-0"))
  touch(tab, css("#break-home-1-0"), [(-14.0, 0.0)])
  for strategy in ["home", "adapt"] {
    expect clips(tab, strategy, "bunk")[1] == "Bunk break, Thu 20:00 – Fri 01:00"
  }

  expect are_both_suggested(tab) and has_peaks(tab, 44, 68)
  tab.click("Undo")
  expect clips(tab, "home", "bunk")[1] == "Bunk break, Thu 22:15 – Fri 03:15"
  expect has_peaks(tab, 39, 73)
}

test "no tap changes the trip, wherever it lands on a clip or a break and however it slips" {
  set_time_limit(120s)  // It taps 18 times.
  tab = open_phone()
  pick_example(tab, singapore)
  (before, id) = (saved(tab), each("clip-home-0", "clip-home-1", "clip-adapt-8", "break-adapt-1-0"))
  for part in ["", " .start", " .finish"] {
    for slip in [(10.0, 0.0), (-10.0, 0.0), (6.0, -8.0)] {
      // The first tap finds it unselected, and the second selected.
      tab.press_in(css("#clip-adapt-0"), "enter")
      for _ in 0..2 {
        touch(tab, css("#{id}{part}"), [slip])
        expect saved(tab) == before and tab.attribute(css("#{id}"), "aria-pressed") == "true"
      }
    }
  }
}

test "however far a finger goes, it doesn't move or trim what wasn't selected" {
  set_time_limit(120s)  // It swipes nine times.
  tab = open_phone()
  pick_example(tab, singapore)
  before = saved(tab)
  for target in ["#clip-home-0", "#clip-home-0 .finish", "#break-home-0-0"] {
    for pixels in [-11.0, -14.0, -40.0] {
      // The same break is selected, but in the other plan.
      tab.press_in(css("#break-adapt-0-0"), "enter")
      touch(tab, css(target), [(pixels, 0.0)])
      expect saved(tab) == before
    }
  }
}

test "a finger that keeps still changes nothing if the timeline scrolls under it" {
  tab = open_phone()
  tab.tap(tokyo_sleep)
  tab.finger_down(tokyo_sleep, 25.0, 10.0)
  was_at = tab.bounding_box(tokyo_sleep).x
  for _ in 0..5 { tab.press("j") }
  expect (tab.bounding_box(tokyo_sleep).x - was_at).abs() > 20.0
  tab.finger_up()
  expect saved(tab) is none
}

test "a finger that has gone over 10 pixels can come back to any quarter hour" {
  tab = open_phone()
  tab.tap(tokyo_sleep)
  a_quarter = tab.bounding_box(css(".roster")).width / example_hours / 4.0
  (away, quarters, times) = each(
    ((11.0, 0.0), 1.0, "Wed 15:15 – Wed 23:15"),
    ((-11.0, 0.0), -1.0, "Wed 14:45 – Wed 22:45"),
    ((0.0, 11.0), 2.0, "Wed 15:30 – Wed 23:30"),
    ((40.0, 0.0), 0.0, "Wed 15:00 – Wed 23:00"),
  )

  touch(tab, tokyo_sleep, [away, (quarters * a_quarter, 0.0)])
  expect selected(tab) == ["Sleep, {times}"] and are_both_suggested(tab) == (quarters == 0.0)
}
