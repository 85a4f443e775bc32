// The page: the field, a few words above it, and a bar of controls below.
import icons { Icon }
import widgets/dialog
import widgets/shortcuts
import widgets/tooltips
import ./device
import ./double_click
import ./guard
import ./help { Help }
import ./inbox { act }
import ./keys
import ./pointer { Field }
import ./session { Pace }

// Nothing on the page throws the colony away until the person has been asked, and has said yes.
claim before session.start_over() { dialog.confirm returned true }

with session.Frames = session.EveryFrame {}

var shows_help = false
var shows_rounds = false
var listener = shortcuts.Listener()

view Page() {
  <double_click.Main class="dark" on.keydown={press_key(event)}>
    <Field/>
    <header>
      <h1>"The Swiveling Fork"</h1>
      <p role="status">{status()}</p>
      if device.has_gpu == true {
        if session.report.round is some(report) { <guard.Score report={report}/> }
        <Tally/>
      }
    </header>
    if device.has_gpu == true { <Controls/> }
    if @shows_help { <Help on.close={@shows_help = false}/> }
    if @shows_rounds { <guard.RoundList on.close={@shows_rounds = false}/> }
    <dialog.ConfirmDialog/>
    <tooltips.Tooltips/>
  </double_click.Main>
}

// A held key repeats faster than a large disk can be turned, so a repeat isn't kept waiting.
fn press_key(event: KeyEvent) {
  key = @listener.press(event, keys.commands) else return
  if not (event.repeat and inbox.has_deeds_waiting()) { keys.run(key, event.repeat) }
}

fn status() -> Text {
  if device.has_gpu == false { return "This page needs WebGPU." }
  if session.report.round is some(report) { return guard.status(report) }
  if pointer.tool == :feed { return "Tap to drop a heap of crumbs." }
  match session.report.dials {
    some(1) => "One dial has been turned. Tap it until the roads join up."
    some(dials) => "{dials} dials have been turned, one after another. Turn them back, last first."
    none if session.report.puzzles_solved > 0 => {
      "{session.report.puzzles_solved.with_noun("puzzle", "puzzles")} solved. Try another, or twist as you like."
    }
    none => "Ants read forks to find home. Tap a fork to turn it, or drag to aim it."
  }
}

view Tally() {
  <dl class="tally" id="tally">
    <div><dt>"Crumbs home"</dt><dd id="stored">{session.report.stored.with_commas()}</dd></div>
    <div>
      <dt>"Ants sent back"</dt><dd id="sent-back">{session.report.turn_arounds.with_commas()}</dd>
    </div>
  </dl>
}

view Controls() {
  <div class="controls" role="group" aria-label="Controls">
    if session.report.round is none { <Tools/> }
    <IconButton label="Turn back" disabled={not session.report.can_undo} on.click={act(:undo)}>
      <Icon name={icons.undo_2}/>
    </IconButton>
    <div class="segmented">
      <PaceButton pace={:paused}><Icon name={icons.pause}/></PaceButton>
      <PaceButton pace={:steady}><Icon name={icons.play}/></PaceButton>
      <PaceButton pace={:fast}><Icon name={icons.fast_forward}/></PaceButton>
    </div>
    if session.report.round is some(report) {
      <guard.Buttons report={report}/>
    } else {
      <ColonyButtons/>
    }
    <button on.click={@shows_rounds = true}>"Guard the cake"</button>
    <IconButton label="How it works" on.click={@shows_help = true}>
      <Icon name={icons.info}/>
    </IconButton>
  </div>
}

view Tools() {
  <div class="segmented">
    <button aria-pressed={pointer.tool == :twist} on.click={pointer.choose(:twist)}>"Twist"</button>
    <button aria-pressed={pointer.tool == :feed} on.click={pointer.choose(:feed)}>"Feed"</button>
  </div>
  <input
    type="range"
    aria-label="Disk size"
    data-tip="Disk size"
    min="10"
    max="60"
    value={Int(session.radius)}
    on.input={session.set_radius(value)}
    // The page's shortcuts would take the slider's own keys.
    on.keydown={if event.key.starts_with("Arrow") { event.stop_propagation() }}
  />
}

view ColonyButtons() {
  if session.report.dials is none {
    <button class="primary" on.click={pose_puzzle()}>"Puzzle"</button>
  } else {
    <button on.click={act(:give_up)}>"Give up"</button>
  }
  <IconButton label="New colony" on.click={ask_to_start_over()}>
    <Icon name={icons.sprout}/>
  </IconButton>
}

fn pose_puzzle() {
  pointer.choose(:twist)
  act(:pose_puzzle)
}

action ask_to_start_over() {
  skip if running

  is_sure = await dialog.confirm(
    "Start a new colony?",
    detail: "The roads, the record of mistakes and the puzzles solved will go.",
    accept: "Start over",
    is_destructive: true,
  )

  if is_sure { session.start_over() }
}

view IconButton(label: Str, children: view(), ...button) {
  <button class="ghost icon" aria-label={label} data-tip={label} ...>children()</button>
}

view PaceButton(pace: Pace, children: view()) {
  <button
    aria-label={pace.label}
    data-tip={pace.label}
    aria-pressed={session.pace == pace}
    on.click={session.set_pace(pace)}
  >
    children()
  </button>
}
