// The card that shows a trial's progress, and then its result.
import icons { Icon }
import ../bench
import ../camera
import ../pace { early_seconds }
import ../trials/judge { Verdict }
import ../trials/rosette
import ../trials/shelf
import ../trials/trial { Outcome }
import ./card { Card }
import ./labels
import ./miss_chart { MissChart }
import ./record_book
import ./rosette_icon { RosetteIcon }

pub view TrialCard() {
  if judge.state is :idle { return }
  <Card
    title="Belts on trial"
    class="trial"
    style.--strays-depth="{labels.strays_depth.round_to(1)}px"
    on.close={judge.close()}
  >
    // This is there from the start, so that a screen reader tells of the score when it comes.
    <div class="headline" aria-live="polite">
      match judge.state {
        :idle => {}
        :running(percent) => <Progress percent={percent}/>
        :finished(verdict) => <Score verdict={verdict}/>
      }
    </div>
    if judge.state is :finished(verdict) { <Details verdict={verdict}/> }
  </Card>
}

view Progress(percent: Int) {
  <div class="progress">
    <progress aria-label="The trial's progress" max="100" value={percent}></progress>
    <button class="small" data-tip="Cancel the trial" data-tip-keys="C" on.click={judge.close()}>
      "Cancel"
    </button>
  </div>
}

view Score(verdict: Verdict) {
  score = verdict.outcome.score

  <div class="score">
    <RosetteIcon rosette={rosette.earned_by(score)}/>
    <p>
      <strong>{score.with_commas()}</strong>
      <span>" socks paired within {early_seconds} seconds"</span>
    </p>
  </div>
  if verdict.shape != bench.shape {
    <p class="changed">"The belts have changed since this trial."</p>
  }
}

view Details(verdict: Verdict) {
  var is_raised = false
  outcome = verdict.outcome

  <button
    class="ghost small raise"
    aria-expanded={@is_raised}
    on.click={@is_raised = not @is_raised}
  >
    if @is_raised {
      <Icon name={icons.chevron_down}/>"Less"
    } else {
      <Icon name={icons.chevron_up}/>"More"
    }
  </button>
  <button class="ghost small unfold" on.click={close_other_cards()}>"Details"</button>
  <div class="details">
    <div>
      <p class="prize">{describe_prize(outcome.score)}</p>
      <Standing place={shelf.book.place_of(verdict.shape)}/>
      <p class="totals">
        "{outcome.pairs.with_noun("pair", "pairs")} and {outcome.strays.with_noun("stray", "strays")} in all."
      </p>
    </div>
    <Culprits outcome={outcome}/>
    <MissChart misses={outcome.misses}/>
  </div>
}

fn close_other_cards() {
  bench.deselect()
  camera.follow(none)
}

fn describe_prize(score: Int) -> Text {
  earned = rosette.earned_by(score)?.label else "No"
  next = rosette.next_above(score) else return "{earned} rosette, the highest there is!"
  "{earned} rosette: {(next.least_score - score).with_commas()} short of {next.name}."
}

expect describe_prize(19_999) == "No rosette: 1 short of bronze."
expect describe_prize(30_000) == "Silver rosette: 10,000 short of gold."
expect describe_prize(40_000) == "Gold rosette, the highest there is!"

view Standing(place: Int?) {
  <p class="standing">
    if place is some(held) {
      "It's "<strong>{record_book.ordinal(held)}</strong>
    } else {
      "It has no place"
    }
    " in the "<button class="link" on.click={record_book.open()}>"record book"</button>"."
  </p>
}

view Culprits(outcome: Outcome) {
  (color, stripe, size) = (outcome.worst_color(), outcome.worst_stripe(), outcome.worst_size())

  <p class="culprits">
    "Most misses: "
    <strong>{color.0.name}</strong>" ({color.1.with_commas()} socks), "
    <strong>{stripe.0.name}</strong>" ({stripe.1.with_commas()}) and "
    <strong>{size.0.name}</strong>" ({size.1.with_commas()})."
  </p>
}
