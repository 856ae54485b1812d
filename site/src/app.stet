import icons { Icon }
import notices { Notices }
import widgets/toasts
import ./concert { Concert }
import ./controls
import ./demo { Demo }
import ./double_click
import ./dragging
import ./encore
import ./encore_screen { Encore }
import ./game { Game }
import ./help { Help }
import ./keyboard
import ./last_duet
import ./luck { Chance, Luck }
import ./menu { Menu }
import ./pads
import ./playing { Paused, Playing }
import ./records
import ./session
import ./sound/speaker
import ./window_shape

with Luck = Chance {}

// These carry Concert's rules to every handler and task on the page, even one that's added later.
// A game changes only through a Concert, apart from the menu's rehearsal, which has its own.
claim never uses Game.move except [Concert.move, Game.take_back, Demo.advance]
claim never uses Game.take_back except [Concert.take_back]
claim never uses Game.advance except [Concert.advance, Demo.advance]

// The page has just one Concert, so its rules can't be skipped by swapping it for another.
claim never uses Concert.new except [session.concert]

// Only a release, a button or a key moves a voice.
claim never uses Concert.move except [session.move]
claim never uses session.move except [dragging.release, controls.take_step]
claim never uses dragging.release except [dragging.PlayableStage]
claim never uses controls.take_step except [pads.Pad, keyboard.press]

// Only Oops or its key takes a move back.
claim never uses Concert.take_back except [session.take_back]
claim never uses session.take_back except [controls.take_back]
claim never uses controls.take_back except [pads.Oops, keyboard.press]

// Time passes by one clock, a pause is resumed only from its dialog, and a piece is started only
// from the menu or a playback.
claim never uses Concert.advance except [session.keep_time]
claim never uses Concert.resume except [Paused]
claim never uses Concert.start except [Menu, Encore]

// Only the end of a piece keeps a duet or changes a record, so no link or playback can.
claim never uses last_duet.keep except [session.keep_time]
claim never uses records.enter except [session.keep_time]

var is_helping = false

fn show_help() {
  session.pause()
  @is_helping = true
}

view Page() {
  live shape = window_shape.current
  live layout = @shape.stage

  <main
    class="dark"
    class.upright={@shape == :upright}
    class.sideways={@shape is :sideways | :compact}
    class.compact={@shape == :compact and session.phase != :choosing}
    class.in-piece={session.phase is :playing | :paused}
    class.in-playback={session.phase is :encore | :recalling | :visiting}
    class.untouchable={double_click.would_stray}
    on.keydown={keyboard.press(event)}
    on.pointerup={double_click.note_click()}
  >
    <Masthead/>
    match session.phase {
      :choosing => <Menu layout={@layout}/>
      :encore | :recalling | :visiting => if encore.duet is some(duet) {
        <Encore
          layout={@layout}
          duet={duet}
          game={if session.phase == :encore { session.game } else { none }}
        />
      }
      :playing | :paused => <Playing layout={@layout}/>
    }
    if @is_helping {
      <Help on.close={@is_helping = false}/>
    } else if session.phase == :paused {
      <Paused/>
    }
    // Left to itself, Stet would float these over the buttons at the foot of the window.
    <Notices class="notices alert danger"/>
    <Notices status class="notices alert"/>
    <toasts.ToastList/>
  </main>
}

view Masthead() {
  <header class="masthead">
    <h1>"Accompanist to a Kitten"</h1>
    if session.phase == :playing {
      <button class="ghost icon" aria-label="Pause" on.click={session.pause()}>
        <Icon name={icons.pause}/>
      </button>
    }
    <button class="ghost icon" aria-label="How it works" on.click={show_help()}>
      <Icon name={icons.circle_question_mark}/>
    </button>
    <button
      class="ghost icon"
      aria-label="Mute"
      aria-pressed={speaker.is_muted}
      on.click={speaker.toggle_mute()}
    >
      <Icon name={if speaker.is_muted { icons.volume_x } else { icons.volume_2 }}/>
    </button>
  </header>
}
