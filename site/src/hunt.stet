// The endings in the margin, and all that the page says about whatever is being hunted.
import icons { Icon }
import ./collection
import ./desk
import ./picture { Picture }
import ./rules/ending_clues { ending_clue }
import ./rules/endings { Ending }
import ./rules/margin { Hint }
import ./rules/scene_clues { scene_clue }
import ./rules/script { Scene }
import ./rules/trail { Trail }

live within_reach = desk.margin.within_reach(desk.drawn)

live tick_count = desk.advertised.count(ending => collection.has_tick(desk.issue_number, ending))

pub view Endings() {
  <section class="margin" aria-label="Endings">
    <h2>"Endings "<small>"{@tick_count} of {desk.advertised.size}"</small></h2>
    <ul>
      for ending in desk.advertised key ending { <li><Advert ending={ending}/></li> }
    </ul>
  </section>
}

view Advert(ending: Ending) {
  live is_hunted = desk.hunted.ending == ending
  live is_out_of_reach = not @within_reach.has(ending)

  <button
    class="plain advert"
    class.out-of-reach={@is_out_of_reach}
    aria-pressed={@is_hunted}
    aria-description={if @is_out_of_reach { "Out of reach on this path" } else { none }}
    on.click={desk.hunt_ending(if @is_hunted { none } else { ending })}
  >
    <Picture subject={:thumbnail(ending)} sharpness={1.0}/>
    <span class="title">{ending.title}</span>
    if collection.has_tick(desk.issue_number, ending) {
      <span class="tick"><Icon name={icons.check}/><span class="sr-only">" (found)"</span></span>
    }
  </button>
}

// What's being hunted. The clue, the odds and the hints are all worded from this.
type Quarry = nothing | ending(Ending) | scene(Scene) | both(Scene, Ending)

live quarry: Quarry = match (desk.hunted.scene, desk.hunted.ending) {
  (none, none) => :nothing
  (none, some(ending)) => :ending(ending)
  (some(scene), none) => :scene(scene)
  (some(scene), some(ending)) => :both(scene, ending)
}

// An ending or a scene is only hunted in an issue that has it, so it takes both to leave no way.
pub const no_way = "No path of this issue has both."

pub fn advice(hint: Hint) -> Text {
  purpose = match @quarry {
    :nothing => "To finish"
    :ending(ending) => "For {ending.title}"
    :scene(_) => "For the scene"
    :both(_, ending) => "For the scene and {ending.title}"
  }

  match hint {
    :step_to(cell) => "{purpose}, try {desk.margin.issue.event_at(cell).title.lower_ascii()}."
    :back_up(0) => "{purpose}, start over from another panel."
    :back_up(keep) => "{purpose}, go back to panel {keep}."
    :arrived if @quarry is :scene(_) | :both(_, _) =>
      "You made it! Pick another scene in the scrapbook to hunt."
    :arrived => "You made it! Pick another ending in the margin to hunt."
  }
}

live total = desk.margin.ways_to(desk.hunted, Trail()).size

type Progress = impossible | not_begun | open(ways_left: Int) | missed | got_there

fn progress() -> Progress {
  if @total == 0 { return :impossible }
  if desk.drawn.cells.is_empty() { return :not_begun }
  left = desk.margin.ways_to(desk.hunted, desk.drawn).size
  if left == 0 { :missed } else if desk.drawn.is_finished() { :got_there } else { :open(left) }
}

fn odds() -> Text {
  ways = @total.with_noun("way", "ways")
  match (progress(), @quarry) {
    (:impossible, _) => no_way
    (:not_begun, :both(_, _)) => "This page has {ways} to get both."
    (:not_begun, _) => "This page has {ways} to get there."
    (:open(left), :both(_, _)) => "Still open for both: {left} of {ways}."
    (:open(left), _) => "Still open: {left} of {ways}."
    (:missed, :both(_, _)) => "Still open for both: 0 of {ways}. Ask for a hint."
    (:missed, :scene(_)) => "Still open: 0 of {ways}. Ask for a hint."
    (:missed, _) => "Your path has missed it. Ask for a hint."
    (:got_there, _) => "You got there!"
  }
}

pub view Clue() {
  <div class="clue" class.hunting={@quarry is not :nothing} tabindex="-1">
    <p aria-live="polite">
      if @quarry is :scene(scene) | :both(scene, _) {
        <span class="for-scene"><b>"{scene.title()}: "</b>{scene_clue(scene)}" "</span>
      }
      if @quarry is :ending(ending) | :both(_, ending) {
        <span><b>"{ending.title}: "</b>{ending_clue(ending)}" "</span>
      }
      if @quarry is :nothing {
        "Pick an ending to hunt. They fade as your path rules them out, and if a story fits two, the one listed first wins."
      } else {
        <em>{odds()}</em>
      }
    </p>
    if @quarry is :scene(_) | :both(_, _) {
      <button on.click={desk.hunt_scene(none)}>"Call off the scene"</button>
    }
  </div>
}
