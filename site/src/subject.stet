// All that a canvas on this page can show.
import ./art/art { Art, panel_height, panel_width }
import ./art/cover { masthead, masthead_height, portrait }
import ./art/finales { finale, thumbnail, thumbnail_height }
import ./art/panels { read_panel, unread_panel }
import ./art/strips { frame_count, sheet, sheet_size, title_card }
import ./art/thread { page_height, page_width, pen_line, signposts }
import ./painter { Medium }
import ./rules/endings { Ending }
import ./rules/facing { Facing }
import ./rules/hero { Hero }
import ./rules/script { Event }
import ./rules/story { Panel }
import ./rules/strip { Strip }
import ./rules/trail { Trail }

pub type Subject =
  | unread(Event)
  | read(Panel, Facing)
  | finale(Ending, Hero)
  | thumbnail(Ending)
  | title_card(Strip)
  | ribbon(Strip)
  | portrait(Hero)
  | masthead
  | signposts(Trail, sound_steps: Int)
  | pen_line(Trail)

pub fn Subject.art(self) -> Art {
  match self {
    :unread(event) => unread_panel(event)
    :read(panel, facing) => read_panel(panel, facing)
    :finale(ending, pip) => finale(ending, pip)
    :thumbnail(ending) => thumbnail(ending)
    :title_card(strip) => title_card(strip)
    :ribbon(strip) => sheet(strip, frame_count)
    :portrait(pip) => portrait(pip)
    :masthead => masthead()
    :signposts(drawn, sound_steps) => signposts(drawn, sound_steps)
    :pen_line(drawn) => pen_line(drawn)
  }
}

pub fn Subject.size(self) -> (Int, Int) {
  match self {
    :signposts(_, _) | :pen_line(_) => (page_width, page_height)
    :thumbnail(_) => (panel_width, thumbnail_height)
    :ribbon(_) => sheet_size(frame_count)
    :masthead => (panel_width, masthead_height)
    else => (panel_width, panel_height)
  }
}

pub fn Subject.medium(self) -> Medium {
  if self is :unread(_) { :pencil } else { :ink }
}

pub fn Subject.is_inked_slowly(self) -> Bool { self is :unread(_) | :read(_, _) }
