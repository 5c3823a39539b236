// The lowest-numbered issue in which some finished trail plays each scene.
import ./issue { Issue, IssueNumber, last_issue }
import ./margin { Goal, Margin, leads_to }
import ./script { Scene }

spec fn is_in(number: IssueNumber, scene: Scene) -> Bool {
  leads_to(Issue(number), [], Goal { scene })
}

// Seven issues have every scene between them, so this stops early.
pub fn find_debuts() -> Map<Scene, IssueNumber> {
  claim every scene, debut in result {
    is_in(debut, scene) and every earlier: IssueNumber {
      if earlier < debut { not is_in(earlier, scene) }
    }
  }

  var found = Map<Scene, IssueNumber>()
  for number in 1..=last_issue {
    if found.size == Scene.all.size { break }
    tried = Margin(Issue(number))
    for scene in Scene.all {
      if not found.has(scene) and tried.has_scene(scene) { found[scene] = number }
    }
  }

  found
}
