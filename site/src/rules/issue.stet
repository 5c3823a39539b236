// An issue of the comic is one arrangement of the sixteen events on the page.
import random
import ./endings { Ending, ending_for }
import ./hero { setting_out }
import ./script { Event, scene_for }
import ./story { Panel, hero_after, tell }
import ./trail { Cell, Trail, cell_count }

pub const last_issue = 999
pub type IssueNumber = Int where 1 <= it <= last_issue

// Saved strips and shared links name an issue by its number, so this can never change.
// It was picked so that the first issue has every ending, with the dog next to the butcher.
const first_seed = 56

pub type Issue { pub readonly number: IssueNumber, events: List<Event> }
  // Every event is on the page, once.
  claim @events.size == cell_count and is_permutation(@events, Event.all)

pub fn Issue.new(number: IssueNumber) -> Issue {
  claim result.number == number

  var events: List<Event> = Event.all, rng = random.new(first_seed + number)
  rng.shuffle(edit events)
  Issue { number, events }
}

pub fn Issue.event_at(self, cell: Cell) -> Event { @events[cell] }

// The panels along a trail, in the order that they're read.
pub fn Issue.read(self, trail: Trail) -> List<Panel> {
  claim never panics
  claim result.size == trail.cells.size
  claim every at, cell in trail.cells { result[at].scene.event == @event_at(cell) }

  // Pip comes to each panel just as he left the one before, and the script decides the rest.
  claim every at, panel in result {
    panel.arriving == if at == 0 { setting_out } else { result[at - 1].leaving }
  }

  claim every at, panel in result {
    panel.scene == scene_for(@events[trail.cells[at]], panel.arriving)
      and panel.leaving == panel.scene.played_by(panel.arriving)
  }

  tell(trail.cells.map(cell => @event_at(cell)))
}

// A story has no ending until its trail is finished.
pub fn Issue.ending(self, trail: Trail) -> Ending? {
  claim never panics
  claim (result is not none) == trail.is_finished()
  claim if result is some(ending) { ending == ending_for(@read(trail)[cell_count - 1].leaving) }

  if trail.is_finished() { ending_for(hero_after(@read(trail))) } else { none }
}

// A panel is the same on any two trails that are the same up to that panel.
pub proof fn panels_depend_only_on_earlier_ones(issue: Issue, one: Trail, other: Trail, at: Size) {
  require at < one.cells.size, at < other.cells.size, one.cells[..at + 1] == other.cells[..at + 1]
  claim issue.read(one)[at] == issue.read(other)[at]

  story.later_events_change_nothing(
    one.cells.map(cell => issue.event_at(cell)),
    other.cells.map(cell => issue.event_at(cell)),
    at + 1,
  )
}
