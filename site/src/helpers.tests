// Helpers for the page tests.
import test_tabs { BrowserTab, css }

// The labels of one plan's clips of a kind, such as "Nap, Tue 04:00 – Tue 06:00".
pub fn clips(tab: BrowserTab, strategy: Str, kind: Str) -> List<Text> {
  tab.texts(css(".plan[data-strategy={strategy}] .clip[data-kind={kind}] .sr-only"))
}
