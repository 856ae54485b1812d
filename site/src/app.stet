import ./ensemble { Ensemble }
import ./players { Voice }
import ./stage/layout { Layout }
import ./stage/piano
import ./stage/pins

view Page() {
  ensemble = Ensemble()

  <main class="dark">
    <h1>"Accompanist to a Kitten"</h1>
    <svg
      class="stage"
      viewBox="0 0 {Layout.wide.width()} {layout.height}"
      role="img"
      aria-label="The piano"
    >
      <piano.Cabinet layout={:wide}/>
      <piano.Keyboard layout={:wide} sounding={ensemble.sounding()}/>
      for voice in Voice.all {
        <pins.Rail layout={:wide} voice={voice}/>
        <pins.Pin
          layout={:wide}
          voice={voice}
          note={ensemble.part(voice).note}
          is_silent={false}
        ></pins.Pin>
      }
    </svg>
  </main>
}
