// Going in and out of the kitchen, and Serve.
import ../rules/link { Offer }
import ../rules/name { name_from }
import ../rules/refusal { Refusal }
import ./house
import ./shelf
import ./worktop

pub var is_open = false
pub var refusal: Refusal? = none

pub fn enter() { @is_open = true }

pub fn leave() {
  call_off()
  @is_open = false
}

pub action serve() {
  skip if running

  @refusal = none
  offer = Offer { name: name_from(worktop.typed_name), draft: worktop.draft }
  match await house.taste(offer) {
    :refused(reason) => @refusal = reason
    :served(made) => {
      if copy worktop.original is some(original) {
        // A tab that was asleep may not have heard that another has ended the change.
        worktop.read_again()
        if worktop.original != original { return }

        // A tasting gives a plate that's already there under its old name.
        if not shelf.change(original, made.named(offer.name)) {
          @refusal = :no_room
          return
        }

        worktop.end_change(original)
      }

      house.put_on_table(made)
      @is_open = false
    }
  }
}

// Neither a tasting nor a refusal outlives the draft that it's about.
pub fn call_off() {
  serve.stop()
  @refusal = none
}
