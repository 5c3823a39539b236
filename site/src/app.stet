import ./picture { Picture }
import ./rules/issue { Issue }
import ./rules/trail { all_cells }

view Page() {
  <main class="board">
    for cell in all_cells { <Picture subject={:unread(Issue(1).event_at(cell))}/> }
  </main>
}
