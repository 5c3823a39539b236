// A strip is kept and shared as just its issue and its path, and is told afresh each time. So if a
// test here fails, strips that people already have now tell another story. Undo the change, and
// don't update what's expected, unless all that you've done is mend some wording.
import codec
import sha256 { Sha256 }
import ./captions { caption, last_words }
import ./endings { Ending }
import ./hero { Hero, Thing }
import ./issue { Issue, IssueNumber }
import ./script { Cue, Scene }
import ./story { Panel }
import ./strip { Strip }
import ./tours { all_tours }
import ./trail { Trail, all_cells }

const published_scenes: [u8] = embed "golden/scenes.txt"
const published_endings: [u8] = embed "golden/endings.txt"

// No issue that has been published may be withdrawn, though more may be added.
const published_issues = 999

fn names(things: [Thing]) -> Text { things.map(thing => thing.name).join(" ") }

fn cue_text(cue: Cue) -> Text {
  match cue {
    :has(thing) => "has {thing.name}"
    :lacks(thing) => "lacks {thing.name}"
    :feels(feeling) => "feels {feeling.name}"
    :injuries(at_least) => "injuries {at_least}"
    :otherwise => "otherwise"
  }
}

fn scene_row(scene: Scene) -> Text {
  feeling = scene.feeling?.name else "as before"
  effect = "+[{names(scene.gains)}] -[{names(scene.loses)}] {feeling}"
  "{scene.event.name}, {cue_text(scene.cue)}: {scene.name} {effect}. {caption(scene)}"
}

fn ending_row(ending: Ending) -> Text {
  "[{ending.cues.map(cue_text).join(", ")}]: {ending.name}. {ending.title}. {last_words(ending)}"
}

// Row by row, so that a failure shows just the row that changed.
fn expect_rows(rows: [Text], golden: [u8]) {
  published = golden.utf8_lossy()
  lines = published.lines()
  expect rows.size == lines.size
  for at, line in lines { expect rows[at] == line }
}

test "every scene has the cue, effect, words and rank that it was published with" {
  expect_rows(Scene.all.map(scene_row), published_scenes)
}

test "every ending has the cues, words and rank that it was published with" {
  expect_rows(Ending.all.map(ending_row), published_endings)
}

fn fingerprint(hash: Sha256) -> Text { codec.hex(hash.digest()[..8]) }

fn arrangement(number: IssueNumber) -> Text {
  page = Issue(number)
  all_cells.map(cell => page.event_at(cell).name).join(" ")
}

test "every issue has the arrangement that it was published with" {
  var hash = Sha256()
  for number in 1..=published_issues { hash.add("{arrangement(number)}\n") }
  expect fingerprint(hash) == "dd26f1767022e51d"
}

fn hero_text(pip: Hero) -> Text { "{pip.feeling.name} with {names(pip.things)}" }

fn panel_text(panel: Panel) -> Text {
  "{hero_text(panel.arriving)}, {panel.scene.name}, {hero_text(panel.leaving)}"
}

// All that a strip's pictures are made from, reached as the shelf or a link reaches it.
fn story_of(number: Int, tour: Trail) -> Text {
  code = "{number}-{tour.code()}"
  kept = Strip.from_code(code) else panic("{code} no longer opens")
  "{code}: {kept.panels().map(panel_text).join("; ")}. {kept.ending.name}\n"
}

// The tables above don't say how Pip sets out, or how a scene is played, so whole stories are
// pinned too. issue.tests shows that the first twenty issues have every scene.
test "every strip of the first twenty issues, and one of each other, tells the same story" {
  set_time_limit(120s)
  tours = all_tours().sorted_by(tour => tour.code())
  var hash = Sha256()
  for number in 1..=20 {
    for tour in tours { hash.add(story_of(number, tour)) }
  }

  for number in 21..=published_issues { hash.add(story_of(number, tours[number % tours.size])) }
  expect fingerprint(hash) == "ef28e68fc0d33d15"
}
