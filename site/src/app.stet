import widgets/shortcuts
import widgets/toasts
import ./board { Board }
import ./desk
import ./double_press { drop_stray_halves }
import ./hunt { Clue, Endings }
import ./picture { Picture }
import ./reader { Reader }
import ./scrapbook { Scrapbook, ScrapbookButton }
import ./shelf { Shelf }
import ./sidebar { IssuePicker, PipCard, Tools }

fn use_shortcut(event: KeyEvent) {
  if shortcuts.keys_of(event) == "mod+z" and not event.in_text_field {
    event.prevent_default()
    desk.take_back()
  }
}

view Page() {
  <main class="light" on.mount={drop_stray_halves()} on.keydown={use_shortcut(event)}>
    <div class="desk">
      <div class="beside">
        <header>
          <h1>
            <span class="sr-only">"Read It Any Way Round"</span><Picture subject={:masthead}/>
          </h1>
          <div class="pickers"><IssuePicker/><ScrapbookButton/></div>
        </header>
        <Tools/>
        <PipCard/>
      </div>
      <div class="sheet"><Board/><Clue/><Endings/></div>
    </div>
    <Shelf/>
    <Scrapbook/>
    <Reader/>
    <toasts.ToastList/>
  </main>
}
