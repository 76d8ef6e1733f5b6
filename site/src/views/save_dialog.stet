// Asks what to save, and shows how it's going.
import widgets/dialog
import ./controls { Choice }
import ../countdown
import ../pool/field { Zoom }
import ../pool/scene { Scene }
import ../progress
import ../saving { Format }
import ../studio

pub view SaveDialog() {
  var format = Format.video

  // This is a position among the format's resolutions.
  var size = 1
  live zoom = @format.resolutions()[@size].zoom

  // A stray click outside shouldn't throw away minutes of work, so only Cancel stops that.
  <dialog.Dialog aria-label="Save your pool" on.close={if not saving.is_busy { saving.close() }}>
    <form on.submit={saving.save(@format, @zoom)}>
      <h2>"Save your pool"</h2>
      <fieldset class="panel" disabled={saving.is_busy}>
        <Choice
          label="Save as"
          options={Format.all.map(each => each.label)}
          chosen={Int(@format)}
          on.choose={@format = Format.all[value]}
        />
        <Choice
          label="Size"
          options={@format.resolutions().map(each => each.label)}
          chosen={@size}
          on.choose={@size = value}
        />
      </fieldset>
      <p class="summary">{summary(@format, studio.scene, @zoom)}</p>
      <p class="time-left" role="status">
        if saving.is_waiting { "Waiting for the search to end…" }
        if progress.time_left is some(left) { {countdown.in_words(left)} }
      </p>
      if saving.problem is some(problem) { <p class="alert danger" role="alert">{problem}</p> }
      <footer>
        if saving.is_busy and @format == :video {
          <progress aria-label="Recording" value={progress.share}></progress>
        }
        <button type="button" on.click={saving.close()}>"Cancel"</button>
        <button class="primary" aria-busy={saving.is_busy} autofocus>"Download"</button>
      </footer>
    </form>
  </dialog.Dialog>
}

fn summary(format: Format, scene: Scene, zoom: Zoom) -> Text {
  size = "{scene.shape.width * zoom} × {scene.shape.height * zoom}"
  match format {
    :video => "A {size} MP4 of one {scene.seconds}-second loop, to play on repeat. "
      + "It's drawn frame by frame, so a large or long one is slow to make."
    :still => "A {size} PNG picture of the moment that's showing."
  }
}
