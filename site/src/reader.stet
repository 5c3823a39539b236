// The dialog in which a strip is read, saved as a picture or shared.
import icons { Icon }
import widgets/dialog
import ./album
import ./collection
import ./desk
import ./dialogs
import ./picture { Picture }
import ./rules/captions { caption, last_words }
import ./rules/story { hero_after }
import ./rules/strip { Strip }
import ./sharing

fn draw_another(strip: Strip) {
  desk.open_issue(strip.draft.issue)
  dialogs.close_both()
}

fn standing(strip: Strip) -> Text {
  if not album.strips.has(strip) {
    return "A strip from issue {strip.draft.issue}. Can you find another ending?"
  }

  if album.has_failed {
    return "This browser can't keep your strips, so save this one as a picture."
  }

  if collection.news_of(strip)?.earned_tick == true {
    "A new ending! This strip is on your shelf."
  } else {
    "This strip is on your shelf."
  }
}

pub view Reader() {
  strip = dialogs.strip_showing else return

  <dialog.Dialog class="reader" aria-label={strip.ending.title} on.close={dialogs.close_strip()}>
    <Heading strip={strip}/>
    <Frames strip={strip}/>
  </dialog.Dialog>
}

view Heading(strip: Strip) {
  live scenes_added = collection.news_of(strip)?.scenes_added

  <div class="heading">
    <div class="ending" role="img" aria-label={last_words(strip.ending)}>
      <Picture subject={:finale(strip.ending, hero_after(strip.panels()))} sharpness={3.0}/>
    </div>
    <div class="words">
      <p class="standing">{standing(strip)}</p>
      if @scenes_added is some(count) and count > 0 and album.strips.has(strip) {
        <p class="added">"It added {count.with_noun("scene", "scenes")} to your scrapbook."</p>
      }
      <h2>{strip.ending.title}</h2>
      <div class="actions">
        <button class="primary" on.click={draw_another(strip)}>
          <Icon name={icons.pencil}/>"Draw a new path"
        </button>
        <button on.click={await sharing.download(strip)}>
          <Icon name={icons.download}/>"Save as a picture"
        </button>
        <button on.click={sharing.copy_link(strip)}><Icon name={icons.link}/>"Copy link"</button>
      </div>
    </div>
    <button class="close" aria-label="Close" autofocus on.click={dialogs.close_strip()}>
      <Icon name={icons.x}/>
    </button>
  </div>
}

view Frames(strip: Strip) {
  live panels = strip.panels()

  <ol class="frames">
    <li aria-hidden="true"><Picture subject={:title_card(strip)}/></li>
    for at, panel in @panels key at {
      <li>
        <Picture subject={:read(panel, :right)}/><span class="sr-only">{caption(panel.scene)}</span>
      </li>
    }
    <li>
      <Picture subject={:finale(strip.ending, hero_after(@panels))}/>
      <span class="sr-only">{last_words(strip.ending)}</span>
    </li>
  </ol>
}
