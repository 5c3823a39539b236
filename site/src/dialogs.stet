// Which dialogs are up, and when. There are two: the scrapbook, and a strip, which may be over it.
import ./collection
import ./desk
import ./rules/strip { Strip }
import ./sharing

pub var strip_showing: Strip? = none
pub var is_scrapbook_showing = false

task show_linked_strip { @strip_showing = sharing.take_linked_strip() }

task watch_for_finishing {
  restart on desk.times_finished

  if desk.times_finished > 0 and desk.strip is some(strip) { unveil(strip) }
}

// A strip that has just been finished comes up once its last panel has had a moment to itself. It
// doesn't if it has left the desk by then, or if someone has opened either dialog meanwhile.
action unveil(strip: Strip) {
  restart if running

  await sleep(1200ms)
  if desk.strip == strip { @strip_showing = strip }
}

pub fn show_strip(strip: Strip) {
  unveil.stop()
  @strip_showing = strip
}

pub fn show_scrapbook() {
  unveil.stop()
  @is_scrapbook_showing = true
}

pub fn close_strip() {
  if @strip_showing is some(strip) { collection.mark_read(strip) }
  @strip_showing = none
}

pub fn close_scrapbook() { @is_scrapbook_showing = false }

pub fn close_both() {
  close_strip()
  close_scrapbook()
}
