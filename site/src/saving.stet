// Keeps the latest belts in the browser. They're laid out only as the page opens, so that no tab
// changes the belts in another's hall.
import json
import router
import ./bench
import ./plan/blueprint { Blueprint, Shape }
import ./plan/layouts
import ./plan/plan { Plan }
import ./stage
import ./trials/shelf

const belts_key = "belts"

// The quilt isn't saved, so the browser asks before one of this many pairs is lost.
const quilt_worth_keeping = 5000

pub type Found = nothing | unusable | belts(Plan)

// Whose belts are in storage, as far as this tab knows. They're `ours` once it has opened or saved,
// and `out_of_date` if a save has failed since. They're `theirs` once another tab has saved, even
// if that's then cleared or spoiled, and `has_failed` is whether this tab's last save failed too.
type Stored = ours | out_of_date | theirs(belts: Shape, has_failed: Bool)

fn Stored.has_failed(self) -> Bool { self is :out_of_date | :theirs(_, true) }

// This is kept only to notice when another tab has written something else.
var last_seen_text = Storage.get(:local, belts_key)

pub var found = belts_in(@last_seen_text)
var stored = Stored.ours

// It doesn't matter which tab saved them. So a failed save loses nothing, and needs no notice,
// while another tab has saved the same belts.
live are_belts_saved = match @stored {
  :ours => true
  :out_of_date => false
  :theirs(belts, _) => belts == bench.shape
}

// These say why something isn't saved, and both may be true.
pub live has_failed = (not @are_belts_saved and @stored.has_failed()) or shelf.has_failed
pub live are_belts_replaced = not @are_belts_saved and @stored is :theirs(_, _)

fn belts_in(found_text: Str?) -> Found {
  text = found_text else return :nothing
  saved = json.try_decode<Blueprint>(text) else return :unusable
  :belts(saved.build(layouts.bare_ring()) catch _ { return :unusable })
}

pub fn Found.opening_plan(self) -> Plan {
  if self is :belts(plan) { plan } else { layouts.starter() }
}

task save_belts {
  run while bench.editor.revision > 0
  restart on bench.editor.revision

  text = json.encode(Blueprint.of(bench.editor.plan))
  if Storage.set(:local, belts_key, text) {
    (@stored, @last_seen_text) = (:ours, text)
  } else {
    @stored = if @stored is :theirs(belts, _) { :theirs(belts, true) } else { :out_of_date }
  }
}

task watch_other_tabs {
  loop {
    text = Storage.get(:local, belts_key)
    if text != @last_seen_text and belts_in(text) is :belts(plan) {
      @stored = :theirs(Shape.of(plan), @stored.has_failed())
    }

    @last_seen_text = text

    // A tab that's frozen, or has been left for another site, hears nothing until it's back.
    await Window.wait_for(["storage", "visibilitychange"])
  }
}

task guard_what_isnt_saved {
  run while not @are_belts_saved or shelf.has_failed or stage.report.pairs >= quilt_worth_keeping

  await router.ask_before_leaving("Leave the laundry? What hasn't been saved will be lost.")
}
