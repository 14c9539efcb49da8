// The draft that's being cooked. Every tab has the same one.
import json { Json }
import storage
import extra/undo
import ../rules/casa { Original }
import ../rules/code { code_of, read_code }
import ../rules/draft { Draft }
import ../rules/homemade { Homemade }
import ../rules/link { Offer }
import ../rules/name { fitted, name_from }
import ../rules/refusal { Refusal }
import ./house
import ./shelf

// The name is kept as it was typed. The original and the stamp are those of the plate that's being
// changed.
data SavedDraft { name: Text = "", plate: Text = "", original: Text? = none, stamp: Text = "" }
SavedDraft is Json

fn SavedDraft.change_of(self) -> Original? { Original { id: try @original, stamp: @stamp } }

fn SavedDraft.apart_from(self, id: Str) -> SavedDraft {
  if @original == id { SavedDraft { ..self, original: none, stamp: "" } } else { self }
}

const blank = SavedDraft { plate: code_of(Draft.empty(2)) }

live saved = storage.slot("noodles-draft", blank, on.outside_change: forget_edits())
var history = undo.History<SavedDraft>.new(max_steps: Size.largest())
var is_renaming = false

pub var is_open = false
pub var refusal: Refusal? = none

pub live draft = read_code(@saved.value.plate) else Draft.empty(2)
pub live typed_name = fitted(@saved.value.name)

live original = @saved.value.change_of()

// This is none once the plate has been removed, here or in another tab, even if it has come back.
pub live changing: Homemade? = if @original is some(original) {
  shelf.find_original(original)
} else {
  none
}

pub live can_undo = @history.can_undo()

pub fn enter() { @is_open = true }

pub fn leave() {
  call_off()
  @is_open = false
}

pub action serve() {
  skip if running

  @refusal = none
  offer = Offer { name: name_from(@typed_name), draft: @draft }
  match await house.taste(offer) {
    :refused(reason) => @refusal = reason
    :served(made) => {
      if copy @original is some(original) {
        // A tab that was asleep may not have heard that another has ended the change.
        @saved.read_again()
        if @original != original { return }

        // A tasting gives a plate that's already there under its old name.
        if not shelf.change(original, made.named(offer.name)) {
          @refusal = :no_room
          return
        }

        end_change(original.id)
      }

      house.put_on_table(made)
      @is_open = false
    }
  }
}

// Neither a tasting nor a refusal outlives the draft that it's about.
fn call_off() {
  serve.stop()
  @refusal = none
}

// Every edit comes through here. A run of typing in the name is one step for Undo.
fn save(name: Str, next: Draft, original: Original?, is_typing: Bool = false) {
  if name == @typed_name and next == @draft and original == @original { return }
  if not (is_typing and @is_renaming) { @history.record(@saved.value) }
  @is_renaming = is_typing
  call_off()
  store(SavedDraft {
    name,
    plate: code_of(next),
    original: original?.id,
    stamp: original?.stamp else "",
  })
}

fn store(value: SavedDraft) { @saved.set(value) }

// The draft stops being a change of this plate, and so does each that Undo could bring back.
fn end_change(id: Str) {
  var steps = List<SavedDraft>(), step = copy blank
  while @history.undo(edit step) { steps.push(step.apart_from(id)) }
  @history.clear()
  for earlier in reverse steps { @history.record(earlier) }

  if @saved.value.original == id { store(@saved.value.apart_from(id)) }
}

pub fn set_draft(next: Draft) { save(@typed_name, next, @original) }

pub fn rename(typed: Str) { save(fitted(typed), @draft, @original, is_typing: true) }

pub fn start_afresh(fresh: Draft) { save("", fresh, none) }

pub fn change(made: Homemade) {
  chosen = shelf.entry(made.id()).map(plate => Original { id: made.id(), stamp: plate.stamp })
  save(made.offer.name, made.offer.draft, chosen)
}

pub fn take_back() {
  var value = copy @saved.value
  if not @history.undo(edit value) { return }

  // A tab that was asleep may not have heard that the plate was removed.
  if value.change_of() != @original { shelf.read_again() }
  @is_renaming = false
  call_off()
  store(value)
}

// Once another tab has changed the draft, Undo here would wipe out its work.
fn forget_edits() {
  call_off()
  @history.clear()
  @is_renaming = false
}
