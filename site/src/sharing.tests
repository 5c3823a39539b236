// test/clipboard.mjs has a browser that refuses to copy the link.
import test_tabs { css, open_tab, role }
import ./helpers { open_page, trail_shown }
import ./rules/samples { top_billing }

with test_tabs

test "a copied link shows a friend the same strip, once" {
  tab = open_page(top_billing)
  tab.click("Read the strip")
  tab.click("Copy link")
  query = (tab.copied() else "").cut('?').1 else ""
  expect query == "strip=1-{top_billing}"

  friend = open_tab("/?{query}", browser: "friend")
  expect friend.texts(css("dialog h2")) == ["Top Billing"]
  friend.reload()
  expect friend.count(role(:dialog)) == 0 and trail_shown(friend) == ""
}

test "a link to a path that breaks the rules is turned away" {
  tab = open_tab("/?strip=1-0123456789abcdef")
  expect tab.is_visible("That link isn't a finished strip.") and tab.count(role(:dialog)) == 0
}

test "a strip is saved as a PNG of six panels by three" {
  tab = open_page(top_billing)
  tab.click("Read the strip")
  tab.click("Save as a picture")
  expect tab.downloads().size == 1
  png = tab.downloads()[0]
  expect png.name == "pip-1-{top_billing}.png" and png.body[1..].starts_with("PNG")
  expect png.body.be32(16) == 3020 and png.body.be32(20) == 1280
}
