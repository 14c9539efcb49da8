// Going in and out of the kitchen, and Serve.
import ../rules/changing { Original }
import ../rules/homemade { Homemade }
import ../rules/link { Offer }
import ../rules/name { name_from }
import ./house
import ./shelf
import ./words { no_room, refusal_in_words }
import ./worktop

pub var is_open = false

// Why the last Serve was refused.
pub var refusal: Text? = none

pub fn enter() { @is_open = true }

pub fn leave() {
  call_off()
  @is_open = false
}

pub action serve() {
  skip if running

  @refusal = none
  offer = Offer { name: name_from(worktop.typed_name), draft: worktop.draft }
  match await house.taste(offer) {
    :refused(reason) => @refusal = refusal_in_words(reason)
    :served(made) => match copy worktop.original {
      none => send_out(made)
      // A tasting gives a plate that's already there under its old name.
      some(original) => serve_change(original, made.named(offer.name))
    }
  }
}

fn serve_change(original: Original, made: Homemade) {
  // A tab that was asleep may not have heard that another has ended the change.
  worktop.read_again()
  if worktop.original != original { return }

  match shelf.change(original, made) {
    :no_room => @refusal = no_room
    :changed | :nothing_to_change | :already_ended => {
      worktop.end_change(original)
      send_out(made)
    }
  }
}

// Puts the plate on the table, after adding it to Della Casa if it isn't there.
fn send_out(made: Homemade) {
  house.put_on_table(made)
  @is_open = false
}

// Neither a tasting nor a refusal outlives the draft that it's about.
pub fn call_off() {
  serve.stop()
  @refusal = none
}
