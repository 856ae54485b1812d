// Links to duets. The notes are in the link's fragment, so nothing is kept on a server.
import browser
import router
import widgets/toasts
import ./link
import ./recording { Entry }
import ./session

const prefix = "duet="

pub action copy_link(take recording: List<Entry>) {
  skip if running

  (page, _) = window.location.href.cut('#')
  if await Clipboard.write("{page}#{prefix}{link.write(recording)}") {
    toasts.show("Copied. Anyone with the link can hear this duet.", kind: :success)
  } else {
    toasts.show("This browser wouldn't copy the link.", kind: :error)
  }
}

pub fn end_visit() { router.replace("#") }

live fragment = router.fragment()

task open_link {
  restart on @fragment

  // A visit lasts only while its link is the address.
  if session.phase == :visiting { session.leave() }
  text = @fragment.strip_prefix(prefix) else return
  if link.read(text) is some(recording) {
    session.visit(recording)
  } else {
    toasts.show("That link has been chewed, and its duet can't be played.", kind: :error)
  }
}
