// The page: the hall on a canvas, with its bars laid over it.
import extra/zoomable/buttons
import widgets/dialog
import widgets/toasts
import widgets/tooltips
import ./camera
import ./commands
import ./rules/laundry { Laundry }
import ./stage
import ./trials/shelf
import ./viewpoint { most_zoom }
import ./views/cards { SelectionCard }
import ./views/hall_canvas { HallCanvas }
import ./views/labels { Labels }
import ./views/notices { Notice }
import ./views/record_book { RecordBook }
import ./views/tally { Tally }
import ./views/toolbar { Toolbar }
import ./views/trial_card { TrialCard }

// Nothing clears the pegs while a twin could still come.
claim before Laundry.clear_pegs(emptied) {
  emptied.unpoured.is_empty() and emptied.riders.is_empty()
}

// An entry is deleted from the record book only after a yes.
claim before shelf.delete(_) { dialog.confirm returned true }

view Page() {
  <main class="light" on.keydown={commands.press(event)}>
    <HallCanvas/>
    <Labels report={stage.report}/>
    <div class="overlay">
      <Tally report={stage.report}/>
      <div class="notices"><Notice report={stage.report}/></div>
      <div class="corner">
        <buttons.Buttons
          can_zoom_in={camera.viewpoint.zoom < most_zoom}
          can_zoom_out={true}
          on.zoom={camera.zoom(value)}
        />
      </div>
      <SelectionCard/>
      <TrialCard/>
      <Toolbar/>
    </div>
    <RecordBook/>
    <dialog.ConfirmDialog/>
    <toasts.ToastList/>
    <tooltips.Tooltips/>
  </main>
}
