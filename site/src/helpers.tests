// Helpers for the page tests.
import test_tabs { BrowserTab, css }

// The labels of one plan's clips of a kind, such as "Nap, Tue 04:00 – Tue 06:00".
pub fn clips(tab: BrowserTab, strategy: Str, kind: Str) -> List<Text> {
  tab.texts(css(".plan[data-strategy={strategy}] .clip[data-kind={kind}] .sr-only"))
}

// The example's timeline starts at 18:00 UTC on Sunday 31 January, and is 117 hours long.
pub const example_hours = 117.0

pub fn scrub_to_hour(tab: BrowserTab, hours_in: Int) { tab.type("Playhead", "{hours_in * 60}") }

pub fn local_clock(tab: BrowserTab) -> Text {
  "{tab.texts(css(".local h3"))[0]} {tab.texts(css(".local b"))[0]}"
}

// The body time and the tiredness on a plan's dials.
pub fn dials(tab: BrowserTab, strategy: Str) -> List<Text> {
  tab.texts(css(".dials [data-strategy={strategy}] b"))
}
