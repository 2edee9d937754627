import json
import test_tabs { BrowserTab, css, wait }
import ./playing {
  choose, open_saved, open_still, plan_each, planned_on, projection_on, settled, text_of,
}
import ./saves { year_key }

with test_tabs

test "whatever changes the year, the old projection is gone by the time that the change shows" {
  set_time_limit(120s)
  tab = open_saved(Journal { moves: [:patient_week] })
  before = projection_on(tab)
  change = each("week", "order", "undo", "town", "tab")
  shown = text_of(tab, ".town-name, .date, .job")
  always(
    () => text_of(tab, ".town-name, .date, .job") == shown or text_of(tab, ".projection b") == "",
    () => match change {
      "week" => tab.press("n")
      "order" => for label in ["Garnet Street", "Lay a mosaic"] { tab.click(label) }
      "undo" => tab.press("u")
      "town" => for label in ["New town", "Start"] { tab.click(label) }
      else => {
        tab.store(:local, year_key, json.encode(Journal { seed: 42, moves: [:patient_week] }))

        wait(50ms)
      }
    },
  )
  expect text_of(tab, ".projection .figures") == "Working it out…"
  after = projection_on(tab)
  expect (after == before) == (change == "undo") and after == projection_on(open_still())
}

test "an answer that was under way when the year changed never shows" {
  set_time_limit(120s)
  tab = open_still()
  plan_each(tab, ["Garnet Street"])

  // In a test, a worker takes 10 ms.
  wait(settling_time + 5ms)
  expect text_of(tab, ".projection b") == ""
  tab.press("n")
  always(() => not tab.has_text(css(".projection"), "6,487"), () => wait(1s))
  expect text_of(tab, ".projection b").starts_with("6,912 min")
}

const worths = "#worth-lay, #worth-plan"

test "both buttons say what a mosaic is worth, and Next week ignores the plan" {
  set_time_limit(120s)
  tab = open_still()
  choose(tab, "Fennel Street")
  expect settled(tab, worths) == "Adds 190 min | Adds 190 min"
  choose(tab, "Clover Avenue")
  expect settled(tab, worths) == "Takes off 527 min | Takes off 527 min"
  choose(tab, "Garnet Street")
  expect settled(tab, worths) == "Takes off 419 min | Takes off 419 min"
  tab.click("Plan it")
  expect text_of(tab, ".stock") == "90 | 90 | 90 | 90 | 90 | 90"
  expect text_of(tab, ".job") == "Ready for a job | Ready for a job"
  expect projection_on(tab) == "6,487 min | 63%"

  // The foreman would lay it this week anyway, and a button that's disabled gives no figure.
  expect text_of(tab, "#worth-lay") == "Makes no difference" and text_of(tab, "#worth-plan") == ""
  tab.click("Next week")
  expect planned_on(tab) == ["Garnet Street"] and tab.count(css(".barrier")) == 0
  expect projection_on(tab).starts_with("6,912 min")
}

fn projected_minutes(tab: BrowserTab) -> Int {
  projection_on(tab).replace(",", "").cut(' ').0.to_int() else panic("the minutes come first")
}

test "pressing either button changes the projection by just what it said" {
  set_time_limit(120s)
  (label, worth) = each(("Lay a mosaic", "#worth-lay"), ("Plan it", "#worth-plan"))
  tab = open_still()
  plan_each(tab, ["Cooper Lane", "Garnet Street"])
  choose(tab, "Rook Street")
  before = projected_minutes(tab)
  said = text_of(tab, worth)

  // By hand it goes ahead of the plan, so the two figures differ.
  expect text_of(tab, "#worth-lay") != text_of(tab, "#worth-plan")
  tab.click(label)
  change = projected_minutes(tab) - before
  expect said == if change > 0 { "Adds {change} min" } else { "Takes off {-change} min" }
}

test "a worth goes at once when the street, a glaze, the pattern or the year changes" {
  set_time_limit(120s)
  tab = open_still()
  tab.click("Clover Avenue")
  for label in ["Garnet Street", "Teal, 90 left", "Plum accent", "Waves", "Next week", "Undo"] {
    expect settled(tab, worths).ends_with(" min")
    tab.click(label)
    expect text_of(tab, worths) == "Working it out… | Working it out…"
  }
}
