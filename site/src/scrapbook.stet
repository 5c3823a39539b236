// The scrapbook: every scene of every event, whether it's collected or missing.
import icons { Icon }
import widgets/dialog
import ./collection
import ./desk
import ./dialogs
import ./picture { Picture }
import ./rules/captions { caption }
import ./rules/debuts { find_debuts }
import ./rules/issue { IssueNumber }
import ./rules/scene_clues { scene_clue }
import ./rules/script { Event, Scene }

live debuts = find_debuts()

fn debut_of(scene: Scene) -> IssueNumber {
  @debuts.get(scene) else panic("every scene is in some issue")
}

fn tally(scenes: [Scene]) -> Text {
  "{scenes.count(scene => collection.clippings.has(scene))} of {scenes.size}"
}

fn turn_to(happening: Event) {
  Window.focus("scraps-{happening.name}")
  Window.scroll_to("scraps-{happening.name}")
}

fn close_and_hunt(scene: Scene) {
  desk.hunt_scene(scene)
  dialogs.close_scrapbook()
}

fn hunt_elsewhere(scene: Scene) {
  desk.open_issue(debut_of(scene))
  close_and_hunt(scene)
}

pub view ScrapbookButton() {
  <button class="opener" aria-haspopup="dialog" on.click={dialogs.show_scrapbook()}>
    <span>"Scrapbook"</span>" "<b>{tally(Scene.all)}</b>
  </button>
}

pub view Scrapbook() {
  if not dialogs.is_scrapbook_showing { return }

  <dialog.Dialog class="scrapbook" aria-label="Scrapbook" on.close={dialogs.close_scrapbook()}>
    <header>
      <h2>"Scrapbook "<small>{tally(Scene.all)}</small></h2>
      <button aria-label="Close the scrapbook" autofocus on.click={dialogs.close_scrapbook()}>
        <Icon name={icons.x}/>
      </button>
    </header>
    <p class="about">
      "A scene is here while a strip on your shelf has it. If two of an event's scenes fit Pip, the first wins."
    </p>
    <nav aria-label="Events">
      for happening in Event.all key happening {
        <button class="plain" on.click={turn_to(happening)}>
          "{happening.title} "<small>{tally(happening.scenes())}</small>
        </button>
      }
    </nav>
    for happening in Event.all key happening {
      <section id="scraps-{happening.name}" aria-label={happening.title} tabindex="-1">
        <h3>"{happening.title} "<small>{tally(happening.scenes())}</small></h3>
        <ol>
          for scene in happening.scenes() key scene { <Scrap scene={scene}/> }
        </ol>
      </section>
    }
  </dialog.Dialog>
}

view Scrap(scene: Scene) {
  live clipping = collection.clippings.get(scene)
  live is_hunted = desk.hunted.scene == scene
  live hunting = if @is_hunted { "Keep hunting" } else { "Hunt it" }

  <li class="scrap" class.hunted={@is_hunted}>
    if @clipping is some(clipping) {
      <button
        class="plain clipping"
        aria-label="{caption(scene)} Read the strip."
        on.click={dialogs.show_strip(clipping.strip)}
      >
        <Picture subject={:read(clipping.panel, :right)}/>
        <span class="source"><Icon name={icons.book_open}/>"Read the strip"</span>
      </button>
    } else {
      <div class="gap">
        <span aria-hidden="true">"?"</span><span class="source">"Missing"</span>
      </div>
    }
    <p class="arrival">{scene_clue(scene)}</p>
    if desk.margin.has_scene(scene) {
      <button
        class="hunt"
        aria-label="{@hunting}: {scene.title()}"
        on.click={close_and_hunt(scene)}
      >
        <Icon name={icons.search}/>{@hunting}
      </button>
    } else {
      offer = "Hunt in issue {debut_of(scene)}"
      <p class="elsewhere">"Not in this issue"</p>
      <button class="hunt" aria-label="{offer}: {scene.title()}" on.click={hunt_elsewhere(scene)}>
        {offer}
      </button>
    }
  </li>
}
