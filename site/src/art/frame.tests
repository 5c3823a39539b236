import ../rules/captions { caption, last_words }
import ../rules/endings { Ending }
import ../rules/script { Scene }
import ./lettering { width_of }

test "every caption fits across its panel" {
  captions =
    Scene.all.map(scene => "{caption(scene)}") + Ending.all.map(ending => "{last_words(ending)}")
  too_wide =
    captions.filter(text => wrap(text, caption_room).any(words => width_of(words) > caption_room))
  expect too_wide == []
}
