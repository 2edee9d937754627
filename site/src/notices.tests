import test_tabs { css, wait }
import ./playing { choose, open_still }

with test_tabs

test "however refused orders are mixed, each warning shows once, and again after it has gone" {
  set_time_limit(120s)
  busy = "There's already work on this street."
  smooth = "There are no potholes here to mend."
  tab = open_still()
  for label in ["Otter Lane", "Quick fill"] { tab.click(label) }
  for way in ["dismiss", "wait", "dismiss"] {
    for (street, key, count) in [
      ("Otter Lane", "f", 1),
      ("Clover Avenue", "f", 2),
      ("Otter Lane", "m", 2),
      ("Clover Avenue", "f", 2),
    ] {
      choose(tab, street)
      tab.press(key)
      expect tab.count(css(".toast")) == count
    }

    for warning in [busy, smooth] { expect tab.count(css(".toast", showing: warning)) == 1 }
    if way == "wait" {
      // A toast stays while the pointer is on it.
      tab.hover(css("h1"))
      wait(6s)
    } else {
      for _ in 0..2 {
        tab.click(css(".toast:first-of-type [aria-label=\"Dismiss\"]"))
      }
    }

    expect tab.count(css(".toast")) == 0
  }
}
