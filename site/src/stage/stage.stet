// The whole stage, put together from its parts.
import ../players { Kitten, Voice }
import ./kittens
import ./layout { Layout, height }
import ./marks
import ./piano
import ./pins
import ./scene { Scene, footing }

// Each pin wears a `badge`, and `children` are drawn in front of everything.
pub view Stage(layout: Layout, scene: Scene, children: view(), badge: view(Voice)) {
  <svg class="stage" viewBox="0 0 {layout.width()} {height}" role="img" aria-label="The piano">
    <piano.Cabinet layout={layout}/>
    <piano.Keyboard layout={layout} sounding={scene.sounding}/>
    for voice in Voice.all {
      <pins.Rail layout={layout} voice={voice} note={scene.sounding.voice(voice)}/>
    }
    if scene.hop is some(hop) {
      (from, _) = footing(layout, hop.kitten, scene.sounding.paw(hop.kitten))
      is_named = scene.sounding.notes().has(hop.key)
      <kittens.Target layout={layout} hop={hop} from={from} is_named={is_named}/>
    }
    <piano.KeyNames layout={layout} sounding={scene.sounding}/>
    for i, clash in scene.sounding.clashes() key i { <marks.Snag layout={layout} clash={clash}/> }
    for kitten in Kitten.all {
      pose = scene.pose(layout, kitten)
      <kittens.Cat kitten={kitten} pose={pose}/>
      if pose.stance == :content { <marks.Hearts x={pose.x}/> }
      if scene.delight is some(grant) and grant.kitten == kitten {
        <marks.Delight x={pose.x} grant={grant}/>
      }
    }
    for voice in Voice.all {
      <pins.Pin
        layout={layout}
        voice={voice}
        note={scene.pin(voice)}
        is_silent={scene.sounding.voice(voice) is none}
      >
        badge(voice)
      </pins.Pin>
    }
    children()
  </svg>
}
