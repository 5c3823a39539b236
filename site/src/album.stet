// The strips that someone has finished, which are kept in their browser.
import json { Json }
import storage
import widgets/toasts
import ./rules/endings { Ending }
import ./rules/issue { IssueNumber }
import ./rules/strip { Strip }

data Album { codes: List<Text> = [] }
Album is Json

live saved = storage.slot("strips", Album {})
pub live has_failed = @saved.has_failed

// Newest first. A code that's damaged, or is there twice, is passed over.
pub live strips =
  Set.of(@saved.value.codes.filter_map(code => Strip.from_code(code)).reversed()).keys()

pub fn has_found(issue: IssueNumber, ending: Ending) -> Bool {
  @strips.any(strip => strip.draft.issue == issue and strip.ending == ending)
}

pub fn keep(strip: Strip) {
  code = strip.code()
  @saved.change(it => if not it.codes.has(code) { it.codes.push(code) })
}

pub action discard(strip: Strip) {
  overlap if running

  // A code has more than one spelling, as with "01-…", and the shelf shows any of them.
  @saved.change(it => it.codes.retain(code => Strip.from_code(code) != strip))
  if await toasts.show_with_button("{strip.ending.title} is off the shelf.", "Put it back") {
    keep(strip)
  }
}
