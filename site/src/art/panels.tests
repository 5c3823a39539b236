import ../rules/hero { setting_out }
import ../rules/script { Scene }

// A scene that's added to the script and never staged would look like its event's last one.
test "each scene has a picture of its own, even if Pip is the same in them all" {
  pictures =
    Scene.all.map(scene => picture_of(Panel { scene, arriving: setting_out, leaving: setting_out }))
  expect pictures.all(picture => pictures.count(other => other == picture) == 1)
}

test "each event has a sketch of its own" (one: Event, other: Event) {
  expect (unread_panel(one) == unread_panel(other)) == (one == other)
}
