// The lowest-numbered issue in which some finished trail plays each scene.
import ./issue { Issue, IssueNumber, last_issue }
import ./margin { Goal, Margin, leads_to }
import ./script { Scene }

spec fn is_in(number: IssueNumber, scene: Scene) -> Bool {
  opaque

  leads_to(Issue(number), [], Goal { scene })
}

spec fn is_in_none_before(number: Int, scene: Scene) -> Bool {
  every earlier: IssueNumber {
    if earlier < number { not is_in(earlier, scene) }
  }
}

// Seven issues have every scene between them, so this stops early.
pub fn find_debuts() -> Map<Scene, IssueNumber> {
  claim every scene, debut in result { is_in(debut, scene) and is_in_none_before(debut, scene) }

  var found = Map<Scene, IssueNumber>()
  for number in 1..=last_issue {
    invariant every scene, debut in found {
      is_in(debut, scene) and is_in_none_before(debut, scene)
    }

    invariant every scene: Scene { found.has(scene) or is_in_none_before(number, scene) }

    if found.size == Scene.all.size { break }
    tried = Margin(Issue(number))
    for at, scene in Scene.all {
      invariant every other, debut in found {
        is_in(debut, other) and is_in_none_before(debut, other)
      }

      invariant every other: Scene { found.has(other) or is_in_none_before(number, other) }
      invariant every other in Scene.all[..at] { found.has(other) or not is_in(number, other) }

      if not found.has(scene) and tried.has_scene(scene) { found[scene] = number }
    }

    prove every scene: Scene { Scene.all[Int(scene)] == scene }
    prove every scene: Scene { found.has(scene) or not is_in(number, scene) }
  }

  found
}
