// The shelf of finished strips, below the page.
import icons { Icon }
import widgets/toasts
import ./album
import ./dialogs
import ./picture { Picture }
import ./rules/strip { Strip }

// Each strip is eighteen pictures, so a long shelf is painted a few at a time.
const batch = 8

action discard(strip: Strip) {
  overlap if running

  removal = album.remove(strip)
  if await toasts.show_with_button("{strip.ending.title} is off the shelf.", "Put it back") {
    album.put_back(removal)
  }
}

pub view Shelf() {
  var shown = batch

  <section class="shelf" aria-label="Your strips" tabindex="-1">
    <h2>"Your strips"</h2>
    if album.strips.is_empty() {
      <p>"Read all sixteen panels, and the story is kept here."</p>
    }
    <ul>
      for strip in album.strips[..min(@shown, album.strips.size)] key strip.code() {
        <Kept strip={strip}/>
      }
    </ul>
    if album.strips.size > @shown {
      <button class="more" on.click={@shown += batch}>
        "Show older strips ({album.strips.size - @shown})"
      </button>
    }
  </section>
}

view Kept(strip: Strip) {
  <li>
    <button
      class="plain ribbon"
      aria-label="Read {strip.ending.title}"
      on.click={dialogs.show_strip(strip)}
    >
      <span class="label">
        <b>{strip.ending.title}</b>" "<small>"Issue {strip.draft.issue}"</small>
      </span>
      <Picture subject={:ribbon(strip)} sharpness={0.5}/>
    </button>
    <button aria-label="Remove {strip.ending.title}" on.click={discard(strip)}>
      <Icon name={icons.trash_2}/>
    </button>
  </li>
}
