// What the scrapbook holds. It's worked out from the shelf, and is never saved.
import ./script { Scene }
import ./story { Panel }
import ./strip { Strip }

// A panel, and the strip that it was cut from.
pub data Clipping { strip: Strip, panel: Panel }

spec fn plays(strip: Strip, scene: Scene) -> Bool {
  opaque

  any panel in strip.panels() { panel.scene == scene }
}

spec fn Clipping.shows(self, scene: Scene) -> Bool {
  opaque

  @panel.scene == scene and @strip.panels().has(@panel)
}

// Whether this strip is on the shelf, and no older one plays the scene.
spec fn is_oldest(shelf: [Strip], strip: Strip, scene: Scene) -> Bool {
  any at in 0..shelf.size {
    shelf[at] == strip and every older in at + 1..shelf.size { not plays(shelf[older], scene) }
  }
}

// The shelf has its newest strip first.
pub fn clippings_from(shelf: [Strip]) -> Map<Scene, Clipping> {
  claim every scene: Scene {
    result.has(scene) == any strip in shelf { plays(strip, scene) }
  }

  // A scene is never pictured by another, or in a way that its strip doesn't show.
  claim every scene, clipping in result { clipping.shows(scene) }

  claim every scene, clipping in result { is_oldest(shelf, clipping.strip, scene) }

  var clippings = Map<Scene, Clipping>()
  for at, strip in reverse shelf {
    invariant every scene, clipping in clippings {
      clipping.shows(scene) and is_oldest(shelf, clipping.strip, scene)
    }

    invariant every scene: Scene {
      clippings.has(scene) or every older in at + 1..shelf.size { not plays(shelf[older], scene) }
    }

    fill_gaps(edit clippings, strip)
  }

  clippings
}

// Adds the strip's scenes that are missing, and leaves the rest as they are.
fn fill_gaps(edit clippings: Map<Scene, Clipping>, strip: Strip) {
  claim every scene: Scene {
    clippings.has(scene) == ((old clippings).has(scene) or plays(strip, scene))
  }

  claim every scene, clipping in clippings {
    if (old clippings).get(scene) is some(kept) {
      identical(clipping, kept)
    } else {
      identical(clipping.strip, strip) and clipping.shows(scene)
    }
  }

  for panel in strip.panels() {
    if not clippings.has(panel.scene) { clippings[panel.scene] = Clipping { strip, panel } }
  }
}
