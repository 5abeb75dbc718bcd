// Keeps the latest belts in the browser. They're read only as the page opens, so that no tab
// changes the belts in another's hall.
import json
import router
import ./bench
import ./plan/blueprint { Blueprint }
import ./plan/layouts
import ./plan/plan { Plan }
import ./stage
import ./trials/shelf

const belts_key = "belts"

// The quilt isn't saved, so the browser asks before one of this many pairs is lost.
const quilt_worth_keeping = 5000

pub type Found = nothing | unusable | belts(Plan)

pub var found = read_belts()
var are_belts_unsaved = false
pub live has_failed = @are_belts_unsaved or shelf.has_failed

fn read_belts() -> Found {
  text = Storage.get(:local, belts_key) else return :nothing
  saved = json.try_decode<Blueprint>(text) else return :unusable
  :belts(saved.build(layouts.bare_ring()) catch _ { return :unusable })
}

pub fn Found.opening_plan(self) -> Plan {
  if self is :belts(plan) { plan } else { layouts.starter() }
}

task save_belts {
  run while bench.editor.revision > 0
  restart on bench.editor.revision

  text = json.encode(Blueprint.of(bench.editor.plan))
  @are_belts_unsaved = not Storage.set(:local, belts_key, text)
}

task guard_what_isnt_saved {
  run while @has_failed or stage.report.pairs >= quilt_worth_keeping

  await router.ask_before_leaving("Leave the laundry? What hasn't been saved will be lost.")
}
