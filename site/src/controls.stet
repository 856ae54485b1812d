// What an arrow and Oops do, whether it's the button or the key that's pressed.
import ./arrow { Arrow }
import ./dragging
import ./session

pub fn take_step(arrow: Arrow) {
  to = arrow.destination(session.game.ensemble) else return
  dragging.let_go_of(arrow.voice)
  session.move(arrow.voice, to)
}

pub fn take_back() {
  back = copy session.game.way_back else return
  dragging.let_go_of(back.voice)
  session.take_back()
}
