import ../rules/captions { caption }
import ../rules/script { Scene }
import ./lettering { width_of }

test "every caption fits across its panel" {
  too_wide = Scene.all.filter(
    scene => wrap(caption(scene), caption_room).any(words => width_of(words) > caption_room)
  )
  expect too_wide == []
}
