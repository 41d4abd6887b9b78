import widgets/dialog { Dialog }
import widgets/toasts
import ./links
import ./session

pub view ShareButton(...button) {
  // If the browser won't copy the link, it's shown instead.
  var uncopied: Text? = none

  fn share() {
    link = links.link_to(session.current)
    if await Clipboard.write(link) {
      toasts.show("Copied a link that sings this round.", kind: :success)
    } else {
      @uncopied = link
    }
  }

  <button on.click={await share()} ...>"Share"</button>
  if @uncopied is some(link) {
    <Dialog aria-label="Share this round" on.close={@uncopied = none}>
      <form on.submit={@uncopied = none}>
        <label>"A link that sings this round" <input readonly value={link}/></label>
        <footer><button>"Done"</button></footer>
      </form>
    </Dialog>
  }
}
