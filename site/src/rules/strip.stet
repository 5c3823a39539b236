// A finished page, laid out in the order that it was read.
import ./draft { Draft }
import ./endings { Ending, ending_for }
import ./issue { Issue }
import ./story { Panel }
import ./trail { cell_count }

// Only a draft's code is ever saved, so a strip can't claim an ending that it didn't earn.
pub type Strip { pub readonly draft: Draft, pub readonly ending: Ending }
  claim @draft.trail.is_finished()
  claim Issue(@draft.issue).ending(@draft.trail) == @ending

pub fn Strip.of(draft: Draft) -> Strip? {
  claim (result is not none) == draft.trail.is_finished()
  claim if result is some(strip) { strip.draft == draft }

  Strip { draft, ending: try Issue(draft.issue).ending(draft.trail) }
}

pub fn Strip.from_code(code: Str) -> Strip? { Strip.of(try Draft.from_code(code)) }

pub fn Strip.code(self) -> Text { @draft.code() }

pub fn Strip.panels(self) -> List<Panel> {
  // A strip shows the panels that the page did, and its ending follows from the last of them.
  claim result == Issue(@draft.issue).read(@draft.trail)
  claim result.size == cell_count and ending_for(result[cell_count - 1].leaving) == @ending

  Issue(@draft.issue).read(@draft.trail)
}
