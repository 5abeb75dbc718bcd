// The page's one trial, which runs in a worker so that the hall stays smooth.
import worker
import widgets/toasts
import ../bench
import ../plan/blueprint { Shape }
import ./shelf
import ./trial { Outcome, Trial }

// `shape` is that of the belts which were tried.
pub data Verdict { shape: Shape, outcome: Outcome }

pub type State = idle | running(percent: Int) | finished(Verdict)

pub var state = State.idle

pub action start() {
  skip if running

  plan = copy bench.editor.plan
  @state = :running(0)
  var trial = await worker.keep(() => Trial.new(plan)) else {
    @state = :idle
    return toasts.show("The trial couldn't start. Check your connection.", kind: :error)
  }

  loop {
    match await trial.run(it => it.advance()) {
      :running(percent) => @state = :running(percent)
      :finished(outcome) => {
        @state = :finished(Verdict { shape: Shape.of(plan), outcome })
        return shelf.add(plan, outcome.score)
      }
    }
  }
}

pub fn cancel() {
  if @state is :running(_) { close() }
}

// Puts the result away, or cancels the trial if there isn't one yet.
pub fn close() {
  start.stop()
  @state = :idle
}
