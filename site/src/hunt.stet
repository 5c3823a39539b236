// The endings in the margin, and the clue for the one that's being hunted.
import icons { Icon }
import ./album
import ./desk
import ./picture { Picture }
import ./rules/endings { Ending, clue }
import ./rules/margin { Goal }
import ./rules/trail { Trail }

live within_reach = desk.margin.within_reach(desk.drawn)

live found_count = desk.advertised.count(ending => album.has_found(desk.issue_number, ending))

pub view Endings() {
  <section class="margin" aria-label="Endings">
    <h2>"Endings "<small>"{@found_count} of {desk.advertised.size}"</small></h2>
    <ul>
      for ending in desk.advertised key ending { <li><Advert ending={ending}/></li> }
    </ul>
  </section>
}

view Advert(ending: Ending) {
  live is_out_of_reach = not @within_reach.has(ending)

  <button
    class="plain advert"
    class.out-of-reach={@is_out_of_reach}
    aria-pressed={desk.hunted == ending}
    aria-description={if @is_out_of_reach { "Out of reach on this path" } else { none }}
    on.click={desk.hunt(ending)}
  >
    <Picture subject={:thumbnail(ending)} sharpness={1.0}/>
    <span class="title">{ending.title}</span>
    if album.has_found(desk.issue_number, ending) {
      <span class="stamp"><Icon name={icons.check}/><span class="sr-only">" (found)"</span></span>
    }
  </button>
}

fn odds(ending: Ending) -> Text {
  total = desk.margin.ways_to(Goal { ending }, Trail()).size
  ways = total.with_noun("way", "ways")
  if desk.drawn.cells.is_empty() { return "This page has {ways} to get there." }
  if desk.strip?.ending == ending { return "You got there!" }
  left = desk.margin.ways_to(Goal { ending }, desk.drawn).size
  if left == 0 {
    "Your path has missed it. Ask for a hint."
  } else {
    "Still open: {left} of {ways}."
  }
}

pub view Clue() {
  <p class="clue" aria-live="polite">
    if desk.hunted is some(ending) {
      <span><b>"{ending.title}: "</b>{clue(ending)}" "<em>{odds(ending)}</em></span>
    } else {
      <span>
        "Pick an ending to hunt. They fade as your path rules them out, and if a story fits two, the one listed first wins."
      </span>
    }
  </p>
}
