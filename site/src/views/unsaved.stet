// The warning that the evening can't be saved. Stet's own comes too late for a scroll to leave room
// for it, and this one is drawn along with the move that wasn't saved.
pub view Unsaved() {
  var is_dismissed = false

  if not @is_dismissed {
    <div class="unsaved" role="alert">
      <span>"Your changes couldn't be saved on this device."</span>
      <button on.click={@is_dismissed = true}>"Dismiss"</button>
    </div>
  }
}
