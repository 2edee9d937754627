import test_tabs { css }
import ./playing { open_still, text_of }

with test_tabs

test "Help explains the plan, the foreman and the projection, and lists their keys" {
  tab = open_still()
  tab.click("Help")
  expect text_of(tab, "dialog h3").starts_with("The plan | The foreman | The projection")
  expect tab.has_text(css("dialog"), "fills the worst street that has two or more potholes")
  for label in ["Plan a mosaic", "Leave this week to the foreman"] {
    expect tab.has_text(css("dl.shortcuts"), label)
  }
}

test "Help mentions Redo and past years" {
  tab = open_still()
  tab.click("Help")
  for words in ["Redo makes it again", "Past years keeps"] {
    expect tab.has_text(css("dialog"), words)
  }
}
