// The draft that's being cooked. Every tab has the same one.
import json { Json }
import storage
import extra/undo
import ../picture/layout { Layout, Spot, table_point }
import ../rules/code { code_of, read_code }
import ../rules/draft { Draft }
import ../rules/link { Offer }
import ../rules/name { fitted, name_from }
import ../rules/plate { Slice, slice_after }
import ../rules/refusal { Refusal }
import ../rules/tile { Diner, Tile }
import ./house

// The name is kept as it was typed.
data SavedDraft { name: Text = "", plate: Text = "" }
SavedDraft is Json

const blank = SavedDraft { plate: code_of(Draft.empty(2)) }

live saved = storage.slot("noodles-draft", blank, on.outside_change: forget_edits())
var history = undo.History<SavedDraft>.new(max_steps: Size.largest())
var is_renaming = false

pub var is_open = false
pub var refusal: Refusal? = none

// The cursor counts from 0 at the seats, so that it stays put when the number of rings changes.
var slice: Slice = 0
var depth = 1

pub live draft = read_code(@saved.value.plate) else Draft.empty(2)
pub live typed_name = fitted(@saved.value.name)
pub live can_undo = @history.can_undo()
live ring_count = @draft.plate.ring_count()

pub live cursor = Spot {
  slice: @slice,
  ring: if @depth == 0 { none } else { max(@ring_count - @depth, 0) },
}

// The tile under the cursor. It's none at a seat.
pub live lying = @cursor.ring.map(ring => @draft.plate.slices[@slice][ring])

pub fn enter() { @is_open = true }

pub fn leave() {
  call_off()
  @is_open = false
}

pub action serve() {
  skip if running

  @refusal = none
  match await house.taste(Offer { name: name_from(@typed_name), draft: @draft }) {
    :refused(reason) => @refusal = reason
    :served(made) => {
      house.put_on_table(made)
      @is_open = false
    }
  }
}

// Neither a tasting nor a refusal outlives the draft that it's about.
fn call_off() {
  serve.stop()
  @refusal = none
}

pub fn point(event: PointerEvent) {
  point = table_point(event.x / event.width, event.y / event.height)
  spot = Layout.of(@draft.plate).spot_under(point) else return
  @slice = spot.slice
  @depth = spot.ring.map(ring => @ring_count - ring) else 0
}

pub fn move_round(notches: Int) { @slice = slice_after(@slice, notches) }

pub fn move_in(rings: Int) {
  @depth = (min(@depth, @ring_count) + rings).clamp(0, @ring_count)
}

// Every edit comes through here. A run of typing in the name is one step for Undo.
fn save(name: Str, next: Draft, is_typing: Bool = false) {
  if name == @typed_name and next == @draft { return }
  if not (is_typing and @is_renaming) { @history.record(@saved.value) }
  @is_renaming = is_typing
  store(SavedDraft { name, plate: code_of(next) })
}

fn store(value: SavedDraft) {
  call_off()
  @saved.set(value)
}

pub fn seat(diner: Diner?) {
  var next = copy @draft
  next.seat(@slice, diner)
  save(@typed_name, next)
}

pub fn lay(tile: Tile) {
  ring = @cursor.ring else return
  var next = copy @draft
  next.lay(@slice, ring, tile)
  save(@typed_name, next)
}

pub fn rename(typed: Str) { save(fitted(typed), @draft, is_typing: true) }

pub fn start_afresh(fresh: Draft) { save("", fresh) }

pub fn take_back() {
  var value = copy @saved.value
  if not @history.undo(edit value) { return }
  @is_renaming = false
  store(value)
}

// Once another tab has changed the draft, Undo here would wipe out its work.
fn forget_edits() {
  call_off()
  @history.clear()
  @is_renaming = false
}
