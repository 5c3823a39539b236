// The picture for each panel. It's a function of the Panel and its Facing alone, so it can't show
// anything that comes later on the trail.
import ../rules/captions { caption }
import ../rules/facing { Facing }
import ../rules/script { Event }
import ../rules/story { Panel }
import ./art { Art }
import ./frame { captioned }
import ./scenes/banana
import ./scenes/bees
import ./scenes/butcher
import ./scenes/cat
import ./scenes/constable
import ./scenes/doctor
import ./scenes/dog
import ./scenes/drain
import ./scenes/garden
import ./scenes/kiss
import ./scenes/pedlar
import ./scenes/piano
import ./scenes/rain
import ./scenes/thief
import ./scenes/well
import ./scenes/wind

pub fn unread_panel(event: Event) -> Art {
  picture = match event {
    :rain => rain.unread()
    :kiss => kiss.unread()
    :dog => dog.unread()
    :drain => drain.unread()
    :butcher => butcher.unread()
    :wind => wind.unread()
    :banana => banana.unread()
    :garden => garden.unread()
    :bees => bees.unread()
    :doctor => doctor.unread()
    :piano => piano.unread()
    :well => well.unread()
    :cat => cat.unread()
    :thief => thief.unread()
    :constable => constable.unread()
    :pedlar => pedlar.unread()
  }

  captioned(picture, event.title, :white)
}

pub fn read_panel(panel: Panel, facing: Facing = :right) -> Art {
  picture = picture_of(panel)
  captioned(if facing == :left { picture.flopped() } else { picture }, caption(panel.scene))
}

fn picture_of(panel: Panel) -> Art {
  match panel.scene.event {
    :rain => rain.picture(panel)
    :kiss => kiss.picture(panel)
    :dog => dog.picture(panel)
    :drain => drain.picture(panel)
    :butcher => butcher.picture(panel)
    :wind => wind.picture(panel)
    :banana => banana.picture(panel)
    :garden => garden.picture(panel)
    :bees => bees.picture(panel)
    :doctor => doctor.picture(panel)
    :piano => piano.picture(panel)
    :well => well.picture(panel)
    :cat => cat.picture(panel)
    :thief => thief.picture(panel)
    :constable => constable.picture(panel)
    :pedlar => pedlar.picture(panel)
  }
}
