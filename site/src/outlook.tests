import json
import test_tabs { css, wait }
import ./playing { open_saved, open_still, plan_each, projection_on, text_of }

with test_tabs

test "whatever changes the year, the old projection is gone by the time that the change shows" {
  set_time_limit(120s)
  tab = open_saved(Journal { moves: [:foreman_week] })
  before = projection_on(tab)
  change = each("week", "order", "undo", "town", "tab")
  shown = text_of(tab, ".town-name, .date, .job")
  always(
    () => text_of(tab, ".town-name, .date, .job") == shown or text_of(tab, ".projection b") == "",
    () => match change {
      "week" => tab.press("n")
      "order" => for label in ["Garnet Street", "Lay a mosaic"] { tab.click(label) }
      "undo" => tab.press("u")
      "town" => for label in ["New town", "Start"] { tab.click(label) }
      else => {
        tab.store(:local, "mosaic-road-crew", json.encode(Journal {
          seed: 42,
          moves: [:foreman_week],
        }))

        wait(50ms)
      }
    },
  )
  expect text_of(tab, ".projection .figures") == "Working it out…"
  after = projection_on(tab)
  expect (after == before) == (change == "undo") and after == projection_on(open_still())
}

test "an answer that was under way when the year changed never shows" {
  set_time_limit(120s)
  tab = open_still()
  plan_each(tab, ["Garnet Street"])

  // In a test, a worker takes 10 ms.
  wait(settling_time + 5ms)
  expect text_of(tab, ".projection b") == ""
  tab.press("n")
  always(() => not tab.has_text(css(".projection"), "7,015"), () => wait(1s))
  expect text_of(tab, ".projection b").starts_with("7,089 min")
}
