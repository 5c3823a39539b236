// Saving the shelf: what's stored, two tabs at once, and changes that wait for room.
import random
import test_tabs { BrowserTab, css, in_row, open_tab, wait }
import ./helpers { click_along, drag_along, open_page, shelved, store_shelf, ticked, trail_shown }
import ./rules/samples { ball_and_chain, one_short, strip_a, strip_c, top_billing }

with test_tabs

test "damaged and repeated codes are passed over" {
  tab = open_page(shelf: ["1-0123456789abcdef", strip_a, "1-40", "?", strip_a])
  expect shelved(tab) == ["Top Billing Issue 1"]
}

test "a strip is removed however its code was spelled, and the others stay" {
  tab = open_page(shelf: ["01-{top_billing.upper_ascii()}", strip_c, strip_a])
  expect shelved(tab) == ["Top Billing Issue 1", "Sick in Bed Issue 5"]
  tab.click("Remove Top Billing")
  expect shelved(tab) == ["Sick in Bed Issue 5"]
}

test "a shelf, a draft and waiting changes all open as they've always been stored" {
  tab = open_page()
  tab.store(:local, "strips", `{"codes":["1-401237bfedc89a65","1-01548cdefb7326a9"]}`)
  tab.store(:tab, "draft", "1-4012")
  tab.store(:tab, "waiting", `{"removed":["1-401237bfedc89a65"],"added":["5-73210456a98cdefb"]}`)
  tab.reload()
  expect trail_shown(tab) == "4012"
  expect shelved(tab) == ["Sick in Bed Issue 5", "Ball and Chain Issue 1"]
  expect shelved(open_tab("/")) == shelved(tab)
}

test "waiting changes that can't be read are passed over without a message" {
  tab = open_page(one_short(top_billing))
  click_along(tab, "5")
  wait(2s)
  for button in ["Close", "Start over"] { tab.click(button) }
  tab.store(:tab, "waiting", `{"added": [`)
  tab.reload()
  expect shelved(tab) == ["Top Billing Issue 1"]
  expect tab.count(css(".toast")) == 0 and not tab.is_visible("Dismiss")
  click_along(tab, ball_and_chain)
  tab.reload()
  expect shelved(tab) == ["Ball and Chain Issue 1", "Top Billing Issue 1"]
  expect tab.texts(css(".opener b")) == ["29 of 87"]
}

test "two tabs that finish pages both keep theirs" {
  one = open_page(one_short(top_billing))
  other = open_page("fedc89ab7654012")
  click_along(one, "5")
  click_along(other, "3")
  wait(100ms)
  expect shelved(one).size == 2 and shelved(other) == shelved(one)
}

test "with storage full, the page doesn't say that a strip was kept" {
  tab = open_page(one_short(top_billing))
  tab.set_storage_full(true)
  click_along(tab, "5")
  wait(2s)
  expect tab.texts(css(".standing"))
    == ["This browser can't keep your strips, so save this one as a picture."]
}

test "once there's room again, a strip is kept even if another tab has saved meanwhile" {
  tab = open_page(one_short(top_billing))
  tab.set_storage_full(true)
  click_along(tab, "5")
  tab.set_storage_full(false)
  store_shelf(tab, [strip_c])
  tab.click("Reverse")
  tab.reload()
  expect shelved(tab) == ["Sick in Bed Issue 1", "Top Billing Issue 1", "Sick in Bed Issue 5"]
}

type Deed = finish_here | remove_here | finish_elsewhere | remove_elsewhere

test "the first save that has room loses nothing that any tab has kept, and undoes no removal" {
  set_time_limit(180s)
  var deeds: List<Deed> = Deed.all, rng = random.new(each(0..4))
  rng.shuffle(edit deeds)
  var elsewhere = [2, 3, 4].map(issue => "{issue}-{top_billing}")
  tab = open_page(one_short(top_billing))
  store_shelf(tab, elsewhere)
  for deed in deeds {
    tab.set_storage_full(deed is :finish_here | :remove_here)
    match deed {
      :finish_here => click_along(tab, "5")
      :remove_here => tab.click(in_row("Issue 2", css("button:not(.ribbon)")))
      :finish_elsewhere => elsewhere.push("5-{top_billing}")
      :remove_elsewhere => elsewhere.retain(code => code != "3-{top_billing}")
    }

    if deed is :finish_elsewhere | :remove_elsewhere { store_shelf(tab, elsewhere) }
  }

  tab.set_storage_full(false)
  tab.click("Reverse")
  before = shelved(tab)
  tab.reload()
  expect tab.texts(css(".shelf small")).sorted() == ["Issue 1", "Issue 1", "Issue 4", "Issue 5"]
  expect shelved(tab) == before
}

// How many characters Chromium keeps for a site, counting the keys.
const site_quota = 5 * 1024 * 1024

// Unlike `set_storage_full`, this leaves the tab able to keep its trail. It can't follow a save
// that had room to spare, since Stet then adds a key of its own, which a test can't count.
fn fill_storage(tab: BrowserTab) {
  tab.store(:local, "filler", "")
  used = tab.stored_keys(:local).sum(key => key.size + (tab.stored(:local, key) else "").size)
  tab.store(:local, "filler", "x".repeat(site_quota - used))
}

fn make_room(tab: BrowserTab) { tab.store(:local, "filler", none) }

fn is_warned(tab: BrowserTab, title: Str) -> Bool {
  tab.click("Read {title}")
  standing = tab.texts(css(".standing"))
  tab.press("escape")
  standing == ["This browser can't keep your strips, so save this one as a picture."]
}

test "a strip that found no room waits through a reload, and is saved by one that has room" {
  tab = open_page(one_short(top_billing))
  fill_storage(tab)
  click_along(tab, "5")
  tab.reload()
  expect shelved(tab) == ["Top Billing Issue 1"] and is_warned(tab, "Top Billing")
  make_room(tab)
  tab.reload()
  expect shelved(tab) == ["Top Billing Issue 1"] and not is_warned(tab, "Top Billing")
  expect ticked(tab) == ["Top Billing"] and tab.texts(css(".opener b")) == ["16 of 87"]
  expect shelved(open_tab("/")) == ["Top Billing Issue 1"]
}

test "a strip that's removed stays removed, even while its page is showing" {
  tab = open_page(one_short(top_billing))
  if each(false, true) { fill_storage(tab) }
  click_along(tab, "5")
  wait(2s)
  tab.click("Close")
  tab.click("Remove Top Billing")
  for _ in 0..2 {
    tab.reload()
    expect trail_shown(tab) == top_billing and shelved(tab) == []
    expect tab.texts(css(".opener b")) == ["0 of 87"]
    make_room(tab)
  }
}

fn issues_shelved(tab: BrowserTab) -> List<Text> { tab.texts(css(".shelf small")) }

// Finishes the next issue, removes a strip, or removes one and puts it back.
fn change_shelf(tab: BrowserTab, edit shelf: List<Text>, edit rng: random.Rng) {
  if rng.below(2) == 0 and rng.choice(shelf) is some(issue) {
    tab.click(in_row(issue, css(".shelf button:not(.ribbon)")))
    shelf.retain(other => other != issue)
    if rng.below(3) == 0 {
      tab.click("Put it back")
      shelf.insert(0, issue)
    } else {
      tab.click(css(".toast [aria-label=Dismiss]"))
    }
  } else {
    tab.click("Next issue")
    drag_along(tab, "403fc8a65")
    tab.pointer_up()
    wait(2s)
    tab.press("escape")
    issue = tab.texts(css(".issues span"))[0]
    if not shelf.has(issue) { shelf.insert(0, issue) }
  }

  wait(1s)
}

test "with room or without, no reload or trip through the tab's history changes the shelf" {
  set_time_limit(180s)
  seed = each(0..4)
  var rng = random.new(seed)
  tab = open_page(shelf: ["21-{top_billing}", "22-{top_billing}"])
  var shelf: List<Text> = ["Issue 22", "Issue 21"]
  for turn, has_room in [false, false, true] {
    for _ in 0..2 {
      fill_storage(tab)
      change_shelf(tab, edit shelf, edit rng)
    }

    if has_room { make_room(tab) }
    if (seed + turn) % 2 == 0 {
      tab.visit("/?turn={turn}")
      expect issues_shelved(tab) == shelf
      change_shelf(tab, edit shelf, edit rng)
      tab.back()
      expect issues_shelved(tab) == shelf
    }

    tab.reload()
    expect issues_shelved(tab) == shelf
  }

  expect issues_shelved(open_tab("/")) == shelf
}

test "a waiting strip doesn't come back once another tab has saved it and removed it" {
  tab = open_page(one_short(top_billing))
  fill_storage(tab)
  click_along(tab, "5")
  make_room(tab)
  store_shelf(tab, [strip_a])
  store_shelf(tab, [])
  tab.reload()
  expect shelved(tab) == []
}

test "a waiting strip that was removed doesn't take away the one that another tab keeps later" {
  tab = open_page(one_short(top_billing))
  fill_storage(tab)
  click_along(tab, "5")
  tab.click("Remove Top Billing")
  make_room(tab)
  store_shelf(tab, [strip_a])
  tab.reload()
  expect shelved(tab) == ["Top Billing Issue 1"]
}

test "a strip waits beside what another tab saves meanwhile, and Back doesn't undo its removal" {
  tab = open_page(one_short(top_billing))
  fill_storage(tab)
  click_along(tab, "5")
  make_room(tab)
  store_shelf(tab, [strip_c])
  expect shelved(tab).has("Top Billing Issue 1")
  tab.visit("/?again")
  expect shelved(tab) == ["Top Billing Issue 1", "Sick in Bed Issue 5"]
  tab.click("Remove Top Billing")
  tab.back()
  expect shelved(tab) == ["Sick in Bed Issue 5"] and not is_warned(tab, "Sick in Bed")
  tab.reload()
  expect shelved(tab) == ["Sick in Bed Issue 5"]
}
