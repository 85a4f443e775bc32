// What the page shows of Guard the cake.
import ./double_click
import ./inbox { act }
import ./reports { RoundReport }
import ./round { Number }
import ./saved_wins
import ./session

pub view RoundList(on.close) {
  fn open(number: Number) {
    act(:open_round(number))
    on.close()
  }

  <double_click.Dialog label="Rounds" on.close={on.close()}>
    <h2>"Guard the cake"</h2>
    <p>"Plan a few twists that will keep the ants from the cakes for a minute."</p>
    <ol class="list rounds">
      for number in 1..=round.count {
        <li>
          <button on.click={open(number)}>"Round {number}"</button>
          if saved_wins.all.best(number) is some(bites) {
            <span class="success">"Won, with {bites.with_noun("bite", "bites")}"</span>
          } else {
            <span class="muted">"Not won yet"</span>
          }
        </li>
      }
    </ol>
    <footer><button on.click={on.close()}>"Close"</button></footer>
  </double_click.Dialog>
}

pub fn status(report: RoundReport) -> Text {
  bites = report.bites.with_noun("bite", "bites")
  words = match report.stage {
    :planning if report.hint_state == :shown =>
      ": twist each fork that’s marked in green, and no others. Then press Go."
    :planning =>
      ": twist the roads to keep the ants from the cake in each pink ring. Then press Go."
    :running => ": the ants are running."
    :won => " is won, with {bites}."
    :lost if report.hint_state == :shown =>
      " is lost, with {bites}. Try again with each fork that’s marked in green."
    :lost => " is lost, with {bites}."
  }

  "Round {report.number}{words}"
}

pub view Score(report: RoundReport) {
  <dl class="tally score">
    <div><dt>"Bite limit"</dt><dd id="limit">{report.limit}</dd></div>
    if report.stage == :planning {
      <div><dt>"Twists left"</dt><dd id="twists-left">{report.twists_left}</dd></div>
    } else {
      <div>
        <dt>"Bites"</dt><dd id="bites" class.over={report.bites > report.limit}>{report.bites}</dd>
      </div>
      <div><dt>"Seconds left"</dt><dd id="seconds-left">{report.seconds_left}</dd></div>
    }
  </dl>
}

pub view Buttons(report: RoundReport) {
  <button class="primary" disabled={report.stage != :planning} on.click={go()}>"Go"</button>
  <button disabled={report.stage == :planning} on.click={act(:try_again)}>"Try again"</button>
  if report.stage == :won {
    if Number.of(report.number + 1) is some(next) {
      <button class="primary" on.click={act(:open_round(next))}>"Next round"</button>
    }
  } else if report.hint_state != :withheld {
    <button on.click={act(:show_hint)}>"Hint"</button>
  }
  <button on.click={act(:leave_round)}>"Leave"</button>
}

fn go() {
  if session.pace == :paused { session.set_pace(:steady) }
  act(:go)
}
