// What the scrapbook holds. It's worked out from the shelf, and is never saved.
import ./script { Scene }
import ./story { Panel }
import ./strip { Strip }

// A panel, and the strip that it was cut from.
pub data Clipping { strip: Strip, panel: Panel }

spec fn plays(strip: Strip, scene: Scene) -> Bool {
  any panel in strip.panels() { panel.scene == scene }
}

// The shelf has its newest strip first.
pub fn clippings_from(shelf: [Strip]) -> Map<Scene, Clipping> {
  claim every scene: Scene {
    result.has(scene) == any strip in shelf { plays(strip, scene) }
  }

  // A scene is never pictured by another, or in a way that its strip doesn't show.
  claim every scene, clipping in result {
    clipping.panel.scene == scene and clipping.strip.panels().has(clipping.panel)
  }

  // It's cut from the oldest strip that has it.
  claim every scene, clipping in result {
    any at in 0..shelf.size {
      shelf[at] == clipping.strip
        and every older in at + 1..shelf.size { not plays(shelf[older], scene) }
    }
  }

  var clippings = Map<Scene, Clipping>()
  for strip in reverse shelf {
    for panel in strip.panels() {
      if not clippings.has(panel.scene) { clippings[panel.scene] = Clipping { strip, panel } }
    }
  }

  clippings
}
