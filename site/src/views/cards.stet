// The cards that describe a selected fork or rack, or the sock that's being followed.
import ../bench
import ../camera
import ../choices { Sorting }
import ../plan/hall
import ../plan/traffic
import ../report { RackReport }
import ../rules/fork { Fork }
import ../rules/rack { peg_count }
import ../rules/routes { StopId }
import ../rules/sock { Pattern }
import ../stage
import ./card { Card }
import ./guide { Guide }
import ./sock_icon { SockIcon }

live patterns_at = traffic.of(bench.plan.routes())

pub view SelectionCard() {
  match bench.editor.selection {
    some(:fork(stop)) => if bench.plan.loop_from(stop)?.source is some(source) {
      <ForkCard stop={stop} fork={source.fork} arriving={@patterns_at[stop]}/>
    }
    some(:rack(stop)) => if stage.report.racks.get(stop) is some(rack) {
      <RackCard stop={stop} rack={rack} patterns={@patterns_at[stop].size}/>
    }
    none => if camera.followed is some(sock) {
      <SockCard pattern={sock.pattern}/>
    } else {
      <Guide/>
    }
  }
}

view ForkCard(stop: StopId, fork: Fork, arriving: [Pattern]) {
  <Card title="Fork" on.close={bench.deselect()}>
    <div class="segmented" role="group" aria-label="Divide socks by">
      for sorting in Sorting.all {
        is_current = choices.sorting_of(fork) == sorting
        <button
          aria-pressed={is_current}
          on.click={if not is_current { bench.set_fork(stop, choices.suggest(sorting, arriving)) }}
        >
          {sorting.label}
        </button>
      }
    </div>
    if fork is :coin {
      <p>
        "It tosses a coin for each sock, so it parts twins. Divide them by color, stripe or size."
      </p>
    } else {
      <div class="choices" role="group" aria-label="Socks that turn off">
        for choice in choices.of(fork, arriving) {
          <button
            class="plain"
            class.absent={not choice.comes_here}
            aria-pressed={choice.is_chosen}
            on.click={bench.set_fork(stop, choice.toggled)}
          >
            <SockIcon pattern={choice.sample}/>{choice.name}
          </button>
        }
      </div>
      turning = arriving.count(pattern => fork.turns(pattern, false))
      <p>"Patterns: {turning} turn off, and {arriving.size - turning} go straight on."</p>
    }
  </Card>
}

view RackCard(stop: StopId, rack: RackReport, patterns: Int) {
  <Card title="Peg rack" on.close={bench.deselect()}>
    <ol class="pegs" aria-label="Waiting socks, from the next to be released">
      for k, pattern in rack.waiting key k {
        <li aria-label={pattern.describe()}><SockIcon pattern={pattern}/></li>
      }
    </ol>
    <p>
      "{patterns.with_noun("pattern", "patterns")} can come to its {peg_count} pegs. The fewer, the better."
    </p>
    <p>
      "It has made {rack.pairs.with_noun("pair", "pairs")} from {rack.sightings.with_noun("sock", "socks")}."
    </p>
    <ClosedSwitch rack={stop} is_closed={bench.plan.closed.has(stop)}/>
  </Card>
}

// The hint always shows, so that the card keeps its size and the switch stays under the finger.
view ClosedSwitch(rack: StopId, is_closed: Bool) {
  <div class="closing">
    <label>
      <input
        type="checkbox"
        role="switch"
        aria-describedby="closing-hint"
        checked={is_closed}
        on.change={bench.set_closed(rack, checked)}
        on.keydown.enter={if not event.repeat { bench.set_closed(rack, not is_closed) }}
      />
      "Closed"
    </label>
    <small id="closing-hint" class="muted">
      "A closed rack hangs no more socks. They ride on uncounted, unless their twin is already waiting here."
    </small>
  </div>
}

view SockCard(pattern: Pattern) {
  <Card title="Following" on.close={camera.go_home()}>
    <p class="portrait"><SockIcon pattern={pattern}/><strong>"A {pattern.describe()}"</strong></p>
    <p>{stage.news_of_followed}</p>
    <p class="muted">"Its twins have blue rings."</p>
    <button on.click={bench.follow_sock_near(hall.intake)}>"Follow another"</button>
  </Card>
}
