// What the page says when the laundry has stopped, or can't be drawn or saved.
import ../bench
import ../plan/layouts { Layout }
import ../report { Report }
import ../saving
import ../stage

pub view Notice(report: Report) {
  if saving.found is :unusable and bench.editor.revision == 0 {
    <Mishap>"Your saved belts couldn't be used, so here are “{Layout.starter.label}”."</Mishap>
  }
  if saving.has_failed {
    <Mishap>
      "The browser couldn't save your latest changes, so they'll be lost if you leave."
    </Mishap>
  }
  if saving.are_belts_replaced {
    <Mishap>
      "Another tab has saved different belts. A change here will save these belts instead."
    </Mishap>
  }
  if stage.has_gpu == false { <p class="notice">"This page needs WebGPU."</p> }
  match report.state {
    :running => {}
    :jammed => <p class="notice jam" role="status">
      "The belts are full, so the pouring has to wait. Are socks trapped on a loop?"
    </p>
    :run_dry(odd_socks) => <Ending report={report} odd_socks={odd_socks}/>
  }
}

// On a phone this hides the top of the ring, so it can be put away.
view Mishap(children: view()) {
  var is_dismissed = false

  if @is_dismissed { return }
  <div class="notice mishap" role="alert">
    <p>children()</p>
    <button class="small" on.click={@is_dismissed = true}>"OK"</button>
  </div>
}

view Ending(report: Report, odd_socks: Int) {
  twins_left = (report.strays - odd_socks) / 2

  <section class="notice ending" role="status">
    if twins_left == 0 {
      <h2>"The quilt is finished"</h2>
      <p>
        "Every twin has been found, and only {odd_socks.with_noun("odd sock", "odd socks")} remain."
      </p>
    } else {
      <h2>"The belts have run dry"</h2>
      <p>"The strays could still make {twins_left.with_noun("pair", "pairs")}."</p>
      <button class="primary" on.click={stage.order(:tip_strays_back)}>"Tip them back in"</button>
    }
    <button on.click={stage.ask_for_new_load()}>"Start a new load"</button>
  </section>
}
