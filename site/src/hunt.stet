// The endings in the margin, and the clues for whatever is being hunted.
import icons { Icon }
import ./collection
import ./desk
import ./picture { Picture }
import ./rules/arrivals { scene_clue }
import ./rules/endings { Ending, clue }
import ./rules/margin { Goal }
import ./rules/trail { Trail }

live within_reach = desk.margin.within_reach(desk.drawn)

live tick_count = desk.advertised.count(ending => collection.has_tick(desk.issue_number, ending))

pub view Endings() {
  <section class="margin" aria-label="Endings">
    <h2>"Endings "<small>"{@tick_count} of {desk.advertised.size}"</small></h2>
    <ul>
      for ending in desk.advertised key ending { <li><Advert ending={ending}/></li> }
    </ul>
  </section>
}

view Advert(ending: Ending) {
  live is_out_of_reach = not @within_reach.has(ending)

  <button
    class="plain advert"
    class.out-of-reach={@is_out_of_reach}
    aria-pressed={desk.hunted.ending == ending}
    aria-description={if @is_out_of_reach { "Out of reach on this path" } else { none }}
    on.click={desk.hunt(ending)}
  >
    <Picture subject={:thumbnail(ending)} sharpness={1.0}/>
    <span class="title">{ending.title}</span>
    if collection.has_tick(desk.issue_number, ending) {
      <span class="tick"><Icon name={icons.check}/><span class="sr-only">" (found)"</span></span>
    }
  </button>
}

// An ending or a scene is only hunted in an issue that has it, so it takes both to leave no way.
pub const no_way = "No path of this issue has both."

live total = desk.margin.ways_to(desk.hunted, Trail()).size

fn odds() -> Text {
  if @total == 0 { return no_way }
  ways = @total.with_noun("way", "ways")
  is_both = desk.hunted.ending is not none and desk.hunted.scene is not none
  if desk.drawn.cells.is_empty() {
    return "This page has {ways} to get {if is_both { "both" } else { "there" }}."
  }

  left = desk.margin.ways_to(desk.hunted, desk.drawn).size
  still_open = "Still open{if is_both { " for both" } else { "" }}: {left} of {ways}."
  if left > 0 {
    return if desk.drawn.is_finished() { "You got there!" } else { still_open }
  }

  "{if desk.hunted.scene is none { "Your path has missed it." } else { still_open }} Ask for a hint."
}

pub view Clue() {
  <div class="clue" class.hunting={desk.hunted != Goal {}} tabindex="-1">
    <p aria-live="polite">
      if desk.hunted.scene is some(scene) {
        <span class="for-scene"><b>"{scene.title()}: "</b>{scene_clue(scene)}" "</span>
      }
      if desk.hunted.ending is some(ending) {
        <span><b>"{ending.title}: "</b>{clue(ending)}" "</span>
      }
      if desk.hunted == Goal {} {
        "Pick an ending to hunt. They fade as your path rules them out, and if a story fits two, the one listed first wins."
      } else {
        <em>{odds()}</em>
      }
    </p>
    if desk.hunted.scene is not none {
      <button on.click={desk.hunt_scene(none)}>"Call off the scene"</button>
    }
  </div>
}
