// The strips that someone has finished, which are kept in their browser.
import json { Json }
import storage
import widgets/toasts
import ./rules/draft { Draft }
import ./rules/strip { Strip }

data Album { codes: List<Text> = [] }
Album is Json

// Changes to the album, as strips' codes. One that was removed and put back is in both lists.
data Changes { removed: List<Text> = [], added: List<Text> = [] }
Changes is Json

// A code has more than one spelling, as with "01-…", and the shelf shows any of them.
fn usual_spelling(code: Str) -> Text { Draft.from_code(code)?.code() else code }

fn Album.apply(edit self, changes: Changes) {
  for gone in changes.removed { @codes.retain(code => usual_spelling(code) != gone) }
  for code in changes.added {
    if not @codes.has(code) { @codes.push(code) }
  }
}

// A change that an album already has is done with. Making it later could undo another tab's work.
fn Changes.missing_from(self, album: Album) -> Changes {
  codes = Set.of(album.codes.map(code => usual_spelling(code)))
  removed = @removed.filter(code => codes.has(code))
  Changes { removed, added: @added.filter(code => removed.has(code) or not codes.has(code)) }
}

const album_key = "strips"

live saved = storage.slot(album_key, Album {})
pub live has_failed = @saved.has_failed

// The changes that have found no room. A tab has room of its own, which outlasts a reload.
live waiting = storage.slot("waiting", Changes {}, area: :tab, shows_notice: false)

fn stored_album() -> Album {
  json.try_decode<Album>(Storage.get(:local, album_key) else "") else Album {}
}

// Every page in the tab's history shares these, so this one's copy may be out of date.
fn waiting_changes() -> Changes {
  @waiting.read_again()
  @waiting.value
}

fn save(changes: Changes) {
  if @has_failed {
    // A slot that has failed refuses every `change` once another tab has saved, so as not to erase
    // that tab's work. So this starts again from what's stored.
    var album = stored_album()
    album.apply(changes)
    @saved.set(album)
  } else {
    @saved.change(it => it.apply(changes))
  }

  @waiting.set(if @has_failed { changes.missing_from(stored_album()) } else { Changes {} })
}

// This runs as the page opens, and whenever Back or Forward wakes it.
task save_waiting {
  loop {
    changes = waiting_changes()
    if @has_failed or changes != Changes {} { save(changes) }
    await Window.wait_for(["pageshow"])
  }
}

fn drop_what_is_saved() {
  changes = waiting_changes()
  if changes != Changes {} { @waiting.set(changes.missing_from(stored_album())) }
}

live other_tabs = storage.watch(album_key, on.outside_change: drop_what_is_saved())

// Newest first. A code that's damaged, or is there twice, is passed over.
pub live strips =
  Set.of(@saved.value.codes.filter_map(code => Strip.from_code(code)).reversed()).keys()

pub fn keep(strip: Strip) {
  var changes = waiting_changes()
  if not changes.added.has(strip.code()) { changes.added.push(strip.code()) }
  save(changes)
}

pub action discard(strip: Strip) {
  overlap if running

  var changes = waiting_changes()
  changes.added.retain(code => code != strip.code())
  changes.removed.push(strip.code())
  save(changes)
  if await toasts.show_with_button("{strip.ending.title} is off the shelf.", "Put it back") {
    keep(strip)
  }
}
