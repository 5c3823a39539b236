// The strips that someone has finished, which are kept in their browser.
import json { Json }
import storage
import widgets/toasts
import ./rules/clippings { clippings_from }
import ./rules/endings { Ending }
import ./rules/issue { IssueNumber }
import ./rules/strip { Strip }

data Album { codes: List<Text> = [] }
Album is Json

type Change = add(Strip) | remove(Strip)

fn Album.apply(edit self, change: Change) {
  match change {
    :add(strip) => if not @codes.has(strip.code()) { @codes.push(strip.code()) }
    // A code has more than one spelling, as with "01-…", and the shelf shows any of them.
    :remove(strip) => @codes.retain(code => Strip.from_code(code) != strip)
  }
}

const album_key = "strips"

live saved = storage.slot(album_key, Album {})
pub live has_failed = @saved.has_failed

// The changes that have been made since the last save that worked.
var unsaved: List<Change> = []

fn save(change: Change) {
  @unsaved.push(change)
  if @has_failed {
    // A slot that has failed refuses every `change` once another tab has saved, so as not to erase
    // that tab's work. So this starts again from what's stored.
    var album = json.try_decode<Album>(Storage.get(:local, album_key) else "") else Album {}
    for waiting in @unsaved { album.apply(waiting) }
    @saved.set(album)
  } else {
    @saved.change(it => it.apply(change))
  }

  if not @has_failed { @unsaved.clear() }
}

// Newest first. A code that's damaged, or is there twice, is passed over.
pub live strips =
  Set.of(@saved.value.codes.filter_map(code => Strip.from_code(code)).reversed()).keys()

pub live clippings = clippings_from(@strips)

pub fn has_found(issue: IssueNumber, ending: Ending) -> Bool {
  @strips.any(strip => strip.draft.issue == issue and strip.ending == ending)
}

pub fn keep(strip: Strip) { save(:add(strip)) }

pub action discard(strip: Strip) {
  overlap if running

  save(:remove(strip))
  if await toasts.show_with_button("{strip.ending.title} is off the shelf.", "Put it back") {
    keep(strip)
  }
}
