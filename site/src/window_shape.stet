// The page's four layouts, and the windows that get them. app.stet gives <main> a class for the
// shape, and each style sheet has a block for the classes that it cares about.
//
// - roomy has no class, and is what the style sheets describe outside those blocks.
// - upright is a phone held upright. The stage is narrower, and the rest is stacked.
// - sideways is a phone on its side, which has room for little but the stage.
// - compact is such a phone that's wide enough for the readouts to take the title's place. It has
//   the class sideways too, and has only that in the menu, where there are no readouts.
//
// A style sheet's own media query only fine-tunes one part, within whichever layout it's in.
import ./stage/layout { Layout }

// The first row that matches wins.
pub table WindowShape | stage: Layout | query: Str {
  upright             | :narrow       | "(orientation: portrait) and (max-width: 700px)"
  compact             | :wide         | "(orientation: landscape) and (max-height: 480px) and (min-width: 640px)"
  sideways            | :wide         | "(orientation: landscape) and (max-height: 480px)"
  roomy               | :wide         | "(min-width: 0px)"
}

pub var current = measure()

fn measure() -> WindowShape {
  WindowShape.all.first_where(shape => Window.matches_media(shape.query))
    else panic("the last row matches any window")
}

task follow_window {
  loop {
    await Window.wait_for(["resize"])
    @current = measure()
  }
}
