// Keeps the latest belts in the browser. They're laid out only as the page opens, so that no tab
// changes the belts in another's hall.
import json
import router
import ./bench
import ./plan/blueprint { Blueprint, Shape }
import ./plan/layouts
import ./plan/plan { Plan }
import ./stage
import ./trials/shelf

const belts_key = "belts"

// The quilt isn't saved, so the browser asks before one of this many pairs is lost.
const quilt_worth_keeping = 5000

pub type Found = nothing | unusable | belts(Plan)

// The saved text, as this tab last read or wrote it.
var known_text = Storage.get(:local, belts_key)

pub var found = belts_in(@known_text)
var are_belts_unsaved = false

// The belts that another tab has saved since this one opened, or last saved its own.
var rival: Shape? = none

pub live has_failed = (@are_belts_unsaved and @rival != bench.shape) or shelf.has_failed
pub live are_belts_replaced = @rival is some(shape) and shape != bench.shape

fn belts_in(stored: Str?) -> Found {
  text = stored else return :nothing
  saved = json.try_decode<Blueprint>(text) else return :unusable
  :belts(saved.build(layouts.bare_ring()) catch _ { return :unusable })
}

pub fn Found.opening_plan(self) -> Plan {
  if self is :belts(plan) { plan } else { layouts.starter() }
}

task save_belts {
  run while bench.editor.revision > 0
  restart on bench.editor.revision

  text = json.encode(Blueprint.of(bench.editor.plan))
  @are_belts_unsaved = not Storage.set(:local, belts_key, text)
  if not @are_belts_unsaved { (@known_text, @rival) = (text, none) }
}

task watch_other_tabs {
  loop {
    text = Storage.get(:local, belts_key)
    if text != @known_text and belts_in(text) is :belts(plan) { @rival = Shape.of(plan) }
    @known_text = text

    // A tab that's frozen, or has been left for another site, hears nothing until it's back.
    await Window.wait_for(["storage", "visibilitychange"])
  }
}

task guard_what_isnt_saved {
  run while @has_failed or @are_belts_replaced or stage.report.pairs >= quilt_worth_keeping

  await router.ask_before_leaving("Leave the laundry? What hasn't been saved will be lost.")
}
