import test_tabs { BrowserTab, css, open_tab }
import ./helpers { click_along, trail_shown }

with test_tabs

fn prompt_shown(tab: BrowserTab) -> Text { tab.texts(css(".prompt")).join("") }

test "the card lists what Pip has, marks what's new, and says why" {
  tab = open_tab("/")
  expect tab.texts(css(".things li")) == ["hat", "key", "coin"]
  expect tab.texts(css(".fresh")) == [] and tab.is_visible("Pip feels calm")
  click_along(tab, "40")
  expect tab.texts(css(".things li")) == ["hat", "key", "dog"]
  expect tab.texts(css(".fresh")) == ["dog"] and tab.is_visible("Pip feels cheerful")
  expect tab.texts(css(".reason"))
    == ["Why panel 2 went that way Because of the sausage from panel 1."]
}

test "the prompt counts panels, explains a refusal and warns of a dead end" {
  tab = open_tab("/")
  click_along(tab, "15")
  expect prompt_shown(tab) == "2 of 16 panels read. Where next?"
  click_along(tab, "f")
  expect prompt_shown(tab) == "Pick a panel that shares an edge with panel 2."
  click_along(tab, "48")
  expect prompt_shown(tab) == "This path can't reach every panel. Go back to panel 2."
  click_along(tab, "5")
  expect prompt_shown(tab) == "2 of 16 panels read. Where next?"
}

test "Undo takes back a step, a cut, a reversal or starting over" {
  tab = open_tab("/")
  expect tab.is_disabled("Undo") and tab.is_disabled("Start over") and tab.is_disabled("Reverse")
  click_along(tab, "0126" + "1")
  tab.click("Reverse")
  expect trail_shown(tab) == "10"
  tab.click("Start over")
  expect trail_shown(tab) == ""
  for before in ["10", "01", "0126"] {
    tab.click("Undo")
    expect trail_shown(tab) == before
  }

  tab.press("ctrl+z")
  expect trail_shown(tab) == "012"
}

test "Undo's key works with Ctrl or Command, and not with Shift or Alt as well" {
  tab = open_tab("/")
  click_along(tab, "0126")
  for key in ["meta+shift+z", "ctrl+shift+z", "ctrl+alt+z", "z"] { tab.press(key) }
  expect trail_shown(tab) == "0126"
  for key in ["meta+z", "ctrl+z"] { tab.press(key) }
  expect trail_shown(tab) == "01"
}
