// The sun that stands for a major chord, and the moon that stands for a minor one.
import ../plain_chord { Mood }

// It's on a dark disc of radius 12 around the origin, so that it shows against anything.
pub view Disc(mood: Mood) {
  <g class={if mood == :sunny { "sun" } else { "moon" }}>
    <circle class="disc" r="12"/>
    if mood == :sunny {
      <circle r="5.2"/>
      <path d="M 0 -7.8 v -2.4 M 0 7.8 v 2.4 M -7.8 0 h -2.4 M 7.8 0 h 2.4 M 5.5 5.5 l 1.7 1.7 M -5.5 5.5 l -1.7 1.7 M 5.5 -5.5 l 1.7 -1.7 M -5.5 -5.5 l -1.7 -1.7"/>
    } else {
      <path d="M 0.5 -9.5 A 9.5 9.5 0 1 0 9.2 2.5 A 7.6 7.6 0 0 1 0.5 -9.5 Z"/>
    }
  </g>
}

// The same for use in text, where it's as tall as the type.
pub view Emblem(mood: Mood) {
  <svg viewBox="-12 -12 24 24" aria-hidden="true"><Disc mood={mood}/></svg>
}
