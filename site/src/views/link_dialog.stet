// Shows a link that the browser wouldn't copy.
import browser
import widgets/dialog
import ../link

pub view LinkDialog() {
  // A click outside does nothing, or a double click on the link button would close this again.
  <dialog.AlertDialog aria-label="Copy this link" on.close={link.dismiss()}>
    <form on.submit={link.dismiss()}>
      <h2>"Copy this link"</h2>
      <p class="muted">
        "This browser's clipboard isn't available, so here is the link to copy by hand."
      </p>

      // A search can change the pool meanwhile, and then the new link is selected afresh.
      <textarea
        key={link.url}
        aria-label="Link to this pool"
        readonly
        autofocus
        value={link.url}
        on.mount={element.select()}
      ></textarea>
      <footer><button class="primary">"Done"</button></footer>
    </form>
  </dialog.AlertDialog>
}
