// What the strips on the shelf have earned: ticks, scenes, and the news of the latest one.
import ./album
import ./rules/clippings { clippings_from }
import ./rules/endings { Ending }
import ./rules/issue { IssueNumber }
import ./rules/story { Panel }
import ./rules/strip { Strip }

pub fn has_tick(issue: IssueNumber, ending: Ending) -> Bool {
  album.strips.any(strip => strip.draft.issue == issue and strip.ending == ending)
}

pub live clippings = clippings_from(album.strips)

// Whether a panel's scene has yet to be collected.
pub fn is_new(panel: Panel) -> Bool { not @clippings.has(panel.scene) }

// What a strip brought to the shelf.
pub data News { strip: Strip, earned_tick: Bool, scenes_added: Int }

// The news of the strip that was finished last, until that strip has been read.
var unread: News? = none

// This has to come before the strip is kept, after which nothing in it is new.
pub fn note_news(strip: Strip) {
  @unread = News {
    strip,
    earned_tick: not has_tick(strip.draft.issue, strip.ending),
    scenes_added: strip.panels().count(panel => is_new(panel)),
  }
}

pub fn news_of(strip: Strip) -> News? {
  if @unread?.strip == strip { @unread } else { none }
}

pub fn mark_read(strip: Strip) {
  if @unread?.strip == strip { @unread = none }
}
