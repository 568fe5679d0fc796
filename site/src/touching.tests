// Tapping and dragging clips and breaks with a finger, on a phone.
import test_tabs { BrowserTab, css, open_blank_tab }
import ./helpers { are_both_suggested, clips, has_peaks, pick_example }

with test_tabs

const tokyo_sleep = css("#clip-home-3")

fn open_phone() -> BrowserTab {
  tab = open_blank_tab()
  tab.add_touch_screen()
  tab.resize(390, 844)
  tab.visit("/")
  tab
}

// Puts a finger on the middle of something, slides it to each of these pixels from there, and lifts
// it.
fn touch(tab: BrowserTab, target: Str, path: [(F64, F64)]) {
  box = tab.bounding_box(target)
  tab.finger_down(target, box.width / 2.0, box.height / 2.0)

  // The target may move with the finger, so each point is measured from the roster row.
  (pressed, row) = (tab.bounding_box(target), tab.bounding_box(css(".roster")))
  (x, y) = (pressed.x + box.width / 2.0 - row.x, pressed.y + box.height / 2.0 - row.y)
  for (right, down) in path { tab.finger_move(css(".roster"), x + right, y + down) }
  tab.finger_up()
}

fn selected(tab: BrowserTab) -> List<Text> { tab.texts(css(".clip[aria-pressed=true] .sr-only")) }

test "a tap that slips only selects a sleep, and a longer drag then moves it" {
  set_time_limit(120s)
  tab = open_phone()
  for _ in 0..2 {
    touch(tab, tokyo_sleep, [(6.0, 0.0)])
    expect selected(tab) == ["Sleep, Wed 15:00 – Wed 23:00"]
    expect are_both_suggested(tab) and has_peaks(tab, 74, 67)
  }

  touch(tab, tokyo_sleep, [(19.0, 0.0)])
  expect selected(tab) == ["Sleep, Wed 18:00 – Thu 02:00"]
}

test "a tap that slips leaves a break where it is" {
  set_time_limit(120s)
  tab = open_phone()
  pick_example(tab, "Singapore, with rest on board")
  touch(tab, css("#break-home-1-0"), [(each(-6.0, 6.0), 0.0)])
  expect clips(tab, "home", "bunk")[1] == "Bunk break, Thu 22:15 – Fri 03:15"
  expect selected(tab) == ["Bunk break, Thu 22:15 – Fri 03:15"]
}
