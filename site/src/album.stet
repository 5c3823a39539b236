// The strips that someone has finished, which are kept in their browser.
//
// A change to the album *waits* if its save finds no room.
// It's *retried* with the next change, as the page opens, and when Back or Forward wakes the page.
// It's *dropped* once the stored album has it, whichever tab put it there.
import json { Json }
import storage
import ./rules/draft { Draft }
import ./rules/strip { Strip }

data Album { codes: List<Text> = [] }
Album is Json

// Changes to the album, as strips' codes. One that was removed and put back is in both lists.
data Changes { removed: List<Text> = [], added: List<Text> = [] }
Changes is Json

fn Changes.adding(self, code: Text) -> Changes {
  if @added.has(code) { self } else { Changes { ..self, added: @added + [code] } }
}

fn Changes.removing(self, code: Text) -> Changes {
  Changes { removed: @removed + [code], added: @added.filter(other => other != code) }
}

// A code has more than one spelling, as with "01-…", and the shelf shows any of them.
fn usual_spelling(code: Str) -> Text { Draft.from_code(code)?.code() else code }

fn Changes.missing_from(self, album: Album) -> Changes {
  codes = Set.of(album.codes.map(code => usual_spelling(code)))
  removed = @removed.filter(code => codes.has(code))
  Changes { removed, added: @added.filter(code => removed.has(code) or not codes.has(code)) }
}

fn Album.apply(edit self, changes: Changes) {
  for gone in changes.removed { @codes.retain(code => usual_spelling(code) != gone) }
  for code in changes.added {
    if not @codes.has(code) { @codes.push(code) }
  }
}

const album_key = "strips"

// The album as this tab shows it, with any changes that are waiting.
live shown = storage.slot(album_key, Album {})

// Newest first. A code that's damaged, or is there twice, is passed over.
pub live strips =
  Set.of(@shown.value.codes.filter_map(code => Strip.from_code(code)).reversed()).keys()

pub live has_failed = @shown.has_failed

// Only a save that has failed needs this. From then on the slot holds the album that it couldn't
// save, and takes in no other tab's, so it can't say what's in storage.
fn stored_album() -> Album {
  json.try_decode<Album>(Storage.get(:local, album_key) else "") else Album {}
}

fn write(changes: Changes) {
  if @has_failed {
    // A slot that has failed refuses every `change` once another tab has saved, so as not to erase
    // that tab's work. So this starts again from what's stored.
    var album = stored_album()
    album.apply(changes)
    @shown.set(album)
  } else {
    @shown.change(it => it.apply(changes))
  }
}

// Changes wait in the tab's own storage, which has room of its own and outlasts a reload.
live waiting = storage.slot("waiting", Changes {}, area: :tab, shows_notice: false)

// Every page in the tab's history shares these, so this one's copy may be out of date.
fn waiting_changes() -> Changes {
  @waiting.read_again()
  @waiting.value
}

// A change that's already stored is dropped, since making it later could undo another tab's work.
fn leave_waiting(changes: Changes) { @waiting.set(changes.missing_from(stored_album())) }

// `changes` includes all that were waiting, so each save retries them.
fn save(changes: Changes) {
  write(changes)
  if @has_failed { leave_waiting(changes) } else { @waiting.set(Changes {}) }
}

task retry_on_waking {
  loop {
    changes = waiting_changes()
    if @has_failed or changes != Changes {} { save(changes) }
    await Window.wait_for(["pageshow"])
  }
}

fn drop_what_another_tab_saved() {
  changes = waiting_changes()
  if changes != Changes {} { leave_waiting(changes) }
}

// Nothing reads this. A watch has to be held by a live value, and listens for as long as that
// lasts.
live watch_on_other_tabs =
  storage.watch(album_key, on.outside_change: drop_what_another_tab_saved())

pub fn keep(strip: Strip) { save(waiting_changes().adding(strip.code())) }

// Only `remove` makes one, so `put_back` is no way round package.stet's limit on who may `keep`.
pub type Removal { strip: Strip }

pub fn remove(strip: Strip) -> Removal {
  save(waiting_changes().removing(strip.code()))
  Removal { strip }
}

pub fn put_back(removal: Removal) { keep(removal.strip) }
