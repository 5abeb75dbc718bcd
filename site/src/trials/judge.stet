// The page's one trial, which runs in a worker so that the hall stays smooth.
import worker
import widgets/toasts
import ../bench
import ../editor { Editor }
import ../plan/blueprint { Shape }
import ../plan/plan { Plan }
import ../stage
import ./shelf
import ./trial { Outcome, Trial }

// `shape` is that of the belts which were tried.
pub data Verdict { shape: Shape, outcome: Outcome }

pub type State = idle | running(percent: Int) | finished(Verdict)

pub var state = State.idle

// The belts as they stood when the latest trial was asked for.
var on_trial: Plan? = none

pub fn start() {
  if @state is not :running(_) { (@state, @on_trial) = (:running(0), bench.plan) }
}

// Puts the result away, or cancels the trial if there isn't one yet.
pub fn close() { @state = :idle }

// The worker ends when this task does.
task hold_trial {
  run while @state is :running(_)
  restart on @on_trial

  // Nothing that a trial does can change the hall's socks, belts or steps of Undo.
  claim stage.order never called and stage.ask_for_new_load never called
  claim Editor.adopt never called and Editor.undo never called and Editor.redo never called

  plan = copy (@on_trial else return)
  var trial = await worker.keep(() => Trial.new(plan)) else {
    toasts.show("The trial couldn't start. Check your connection.", kind: :error)
    return close()
  }

  loop {
    match await trial.run(it => it.advance()) {
      :running(percent) => @state = :running(percent)
      :finished(outcome) => {
        shelf.add(plan, outcome.score)
        @state = :finished(Verdict { shape: Shape.of(plan), outcome })
        return
      }
    }
  }
}
