// What stands beside the page: the next thing to do, the tools, and how Pip is.
import icons { Icon }
import ./collection
import ./desk
import ./dialogs
import ./hunt
import ./picture { Picture }
import ./rules/facing { facing_at }
import ./rules/issue { IssueNumber }
import ./rules/reasons { reason }
import ./rules/story { hero_after }
import ./rules/trail { cell_count }

live read_count = desk.drawn.cells.size
live is_stranded = desk.sound_steps < @read_count

fn prompt() -> Text {
  match desk.remark {
    some(:refused) => "Pick a panel that shares an edge with panel {@read_count}."
    some(:hint(hint)) => hunt.advice(hint)
    some(:no_way) => hunt.no_way
    none => progress()
  }
}

fn progress() -> Text {
  if desk.strip is some(strip) { return "The end: {strip.ending.title}" }
  if @read_count == 0 {
    return "Start on any panel. Drag or tap from neighbor to neighbor, through all sixteen."
  }

  if @is_stranded {
    return "This path can't reach every panel. Go back to panel {desk.sound_steps}."
  }

  "{@read_count} of {cell_count} panels read. Where next?"
}

pub view IssuePicker() {
  live previous = IssueNumber.of(desk.issue_number - 1)
  live next = IssueNumber.of(desk.issue_number + 1)

  <div class="issues" role="group" aria-label="Issue">
    <button
      aria-label="Previous issue"
      disabled={@previous is none}
      on.click={desk.open_issue(@previous else return)}
    >
      <Icon name={icons.chevron_left}/>
    </button>
    <span aria-live="polite">"Issue {desk.issue_number}"</span>
    <button
      aria-label="Next issue"
      disabled={@next is none}
      on.click={desk.open_issue(@next else return)}
    >
      <Icon name={icons.chevron_right}/>
    </button>
  </div>
}

pub view Tools() {
  <section class="tools" aria-label="Tools">
    <p
      class="prompt"
      class.trouble={desk.remark is some(:refused | :no_way) or @is_stranded}
      role="status"
    >
      {prompt()}
    </p>
    <div class="buttons">
      <button disabled={not desk.history.can_undo()} on.click={desk.take_back()}>
        <Icon name={icons.undo_2}/>"Undo"
      </button>
      <button disabled={@read_count == 0} on.click={desk.start_over()}>
        <Icon name={icons.eraser}/>"Start over"
      </button>
      <button disabled={@read_count < 2} on.click={desk.reverse()}>
        <Icon name={icons.arrow_left_right}/>"Reverse"
      </button>
      <button on.click={desk.ask_for_hint()}><Icon name={icons.lightbulb}/>"Hint"</button>
    </div>
  </section>
}

pub view PipCard() {
  live pip = hero_after(desk.panels)
  live arriving = desk.panels.last()?.arriving else @pip

  <section class="pip" aria-label="Pip">
    if desk.strip is some(strip) {
      <div class="finale"><Picture subject={:finale(strip.ending, @pip)} sharpness={3.0}/></div>
      <button class="primary" on.click={dialogs.show_strip(strip)}>"Read the strip"</button>
    } else {
      // On a phone the panels are too small to read, so the latest one is shown large here.
      if desk.panels.last() is some(panel) {
        <div class="close-up">
          <p class="new" class.collected={not collection.is_new(panel)}>"New scene"</p>
          <Picture subject={:read(panel, facing_at(desk.drawn, @read_count - 1))} sharpness={3.0}/>
        </div>
      }
      <div class="portrait"><Picture subject={:portrait(@pip)}/></div>
    }
    <h2>"Pip feels {@pip.feeling.name}"</h2>
    <ul class="things" aria-label="What Pip carries">
      for thing in @pip.things key thing {
        <li class="thing-{thing.kind.name}" class.fresh={not @arriving.has(thing)}>
          {thing.label}
        </li>
      }
    </ul>
    if reason(desk.panels) is some(why) {
      <p class="reason"><b>"Why panel {@read_count} went that way"</b>" "{why}</p>
    } else {
      <p class="reason">
        "Whatever he picks up in one panel changes the ones after it. Try the dog before the butcher, and then after."
      </p>
    }
  </section>
}
