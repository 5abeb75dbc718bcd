// The bar along the bottom, which has the tools and the clock's controls.
import icons { Icon }
import widgets/menus
import ../bench
import ../editor { Tool }
import ../plan/hall
import ../plan/layouts { Layout }
import ../plan/plan { most_racks }
import ../stage { Speed }
import ../trials/judge
import ./guide
import ./record_book

pub view Toolbar() {
  <footer class="bar">
    <Tools/>
    <UndoAndRedo/>
    <Speeds/>
    <div class="buttons">
      <button
        class="ghost"
        aria-label="Trial"
        data-tip="Put these belts on trial"
        data-tip-keys="T"
        on.click={judge.start()}
      >
        <Icon name={icons.award}/>"Trial"
      </button>
      <button
        class="ghost"
        aria-label="Record book"
        data-tip="The best trials"
        on.click={record_book.open()}
      >
        <Icon name={icons.book_marked}/><span class="wide-only">"Record book"</span>
      </button>
      <button
        class="ghost"
        aria-label="Follow a sock"
        data-tip="Ride along with a sock"
        data-tip-keys="F"
        on.click={bench.follow_sock_near(hall.intake)}
      >
        <Icon name={icons.locate_fixed}/><span class="wide-only">"Follow a sock"</span>
      </button>
      <StartOver/>
      <button
        class="ghost icon"
        aria-label="Guide"
        data-tip="Show or hide the guide"
        aria-pressed={guide.is_open}
        on.click={guide.toggle()}
      >
        <Icon name={icons.info}/>
      </button>
    </div>
  </footer>
}

view Tools() {
  racks_left = most_racks - bench.editor.plan.racks.size

  <div class="segmented" role="group" aria-label="Tool">
    <ToolButton tool={:draw} label="Draw a loop" keys="L">
      <Icon name={icons.spline}/>"Loop"
    </ToolButton>
    <ToolButton tool={:rack} label="Place a rack" keys="R">
      <Icon name={icons.ferris_wheel}/>"Rack"<small>"{racks_left} left"</small>
    </ToolButton>
    <ToolButton tool={:erase} label="Erase" keys="E"><Icon name={icons.eraser}/>"Erase"</ToolButton>
  </div>
}

view ToolButton(tool: Tool, label: Str, keys: Str, children: view()) {
  <button
    aria-label={label}
    aria-pressed={bench.editor.tool == tool}
    data-tip={label}
    data-tip-keys={keys}
    on.click={bench.pick_up(tool)}
  >
    children()
  </button>
}

view UndoAndRedo() {
  history = bench.editor.history

  <div class="buttons">
    <button
      class="ghost icon"
      aria-label="Undo"
      data-tip="Undo"
      disabled={not history.can_undo()}
      on.click={bench.undo()}
    >
      <Icon name={icons.undo_2}/>
    </button>
    <button
      class="ghost icon"
      aria-label="Redo"
      data-tip="Redo"
      disabled={not history.can_redo()}
      on.click={bench.redo()}
    >
      <Icon name={icons.redo_2}/>
    </button>
  </div>
}

view Speeds() {
  <div class="segmented" role="group" aria-label="Speed">
    <button
      aria-label="Pause"
      data-tip="Pause"
      data-tip-keys="P"
      aria-pressed={stage.is_paused}
      on.click={stage.toggle_pause()}
    >
      <Icon name={icons.pause}/>
    </button>
    for speed in Speed.all {
      <button
        aria-pressed={speed == stage.speed and not stage.is_paused}
        on.click={stage.set_speed(speed)}
      >
        {speed.label}
      </button>
    }
  </div>
}

view StartOver() {
  <menus.Menu class="ghost" aria-label="Start over">
    view label() {
      <Icon name={icons.washing_machine}/><span class="wide-only">"Start over"</span>
    }
    for layout in Layout.all {
      <menus.MenuItem on.click={bench.lay_out(layout)}>"Belts: {layout.label}"</menus.MenuItem>
    }
    <menus.MenuItem on.click={stage.ask_for_new_load()}>"A new load of socks"</menus.MenuItem>
  </menus.Menu>
}
