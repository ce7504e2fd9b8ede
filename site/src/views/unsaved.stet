// The warning that something isn't saved. A dialog can hide the page's, so it has one of its own.
import ../saving/retries

pub view Unsaved() {
  if retries.has_unsaved {
    <p class="alert danger unsaved" role="alert">
      "Some changes couldn’t be saved, as storage is full or blocked. "
      "Keep this tab open until there’s room."
    </p>
  }
}
