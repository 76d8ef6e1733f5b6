// Asks what to save, and shows how it's going.
import widgets/dialog
import ./controls { Choice }
import ../painter { Shot }
import ../player
import ../saving { Resolution }
import ../studio

pub view SaveDialog() {
  var resolution = Resolution.uhd

  live shot = Shot { scene: studio.scene, frame: player.frame, zoom: @resolution.zoom }
  live is_busy = saving.save_still.running

  <dialog.Dialog aria-label="Save your pool" on.close={saving.close()}>
    <form on.submit={saving.save_still(@shot)}>
      <h2>"Save your pool"</h2>
      <fieldset class="panel" disabled={@is_busy}>
        <Choice
          label="Size"
          options={Resolution.all.map(each => each.label)}
          chosen={Int(@resolution)}
          on.choose={@resolution = Resolution.all[value]}
        />
      </fieldset>
      <p class="summary">{summary(@shot)}</p>
      if saving.problem is some(problem) { <p class="alert danger" role="alert">{problem}</p> }
      <footer>
        <button type="button" on.click={saving.close()}>"Cancel"</button>
        <button class="primary" aria-busy={@is_busy} autofocus>"Download"</button>
      </footer>
    </form>
  </dialog.Dialog>
}

fn summary(shot: Shot) -> Text {
  size = "{shot.scene.shape.width * shot.zoom} × {shot.scene.shape.height * shot.zoom}"
  "A {size} PNG picture of the moment that's showing."
}
