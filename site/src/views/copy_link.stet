// A button that copies a plate's link, or shows it if the browser won't.
import browser
import icons { Icon }
import widgets/dialog { Dialog }
import ../play/copier { Copier }
import ../play/links
import ../rules/link { Offer }
import ./dialog_title { DialogTitle }

pub view CopyLink(offer: Offer, ...button) {
  var is_copied = false
  var uncopied: Text? = none

  action copy_link() {
    restart if running

    address = links.address_of(offer)
    @is_copied = await Copier.write(address) is :copied
    if not @is_copied { @uncopied = address }
    await sleep(3s)
    @is_copied = false
  }

  <button on.click={copy_link()} ...>
    <Icon name={if @is_copied { icons.check } else { icons.link }}/>
    <span class="caption" aria-live="polite">
      if @is_copied { "Copied" } else { "Copy link" }
    </span>
  </button>
  if @uncopied is some(address) {
    <Dialog class="uncopied" aria-label="The link" on.close={@uncopied = none}>
      <DialogTitle title="The link" on.close={@uncopied = none}></DialogTitle>
      <label>
        "The browser wouldn't copy it, so here it is."
        <textarea readonly autofocus value={address} on.mount={element.select()}></textarea>
      </label>
    </Dialog>
  }
}
