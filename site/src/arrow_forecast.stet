// An arrow that the keyboard is on gives the same forecast as a pin that's held.
import ./arrow { Arrow }
import ./ensemble { Ensemble }
import ./forecast
import ./wish { Wish }

// It's drawn over the stage. A screen reader gets the same words from the arrow's button.
pub view ArrowForecast(arrow: Arrow, ensemble: Ensemble, wish: Wish?) {
  to = arrow.destination(ensemble) else return

  <span class="arrow-forecast" aria-hidden="true">
    {forecast.of(ensemble, wish, arrow.voice, to).words()}
  </span>
}
