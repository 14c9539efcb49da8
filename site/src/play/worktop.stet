// The draft that's being cooked, with its name and its Undo. Every tab has the same draft.
import storage
import ../rules/changing { Original }
import ../rules/draft { Draft }
import ../rules/edits { Edits }
import ../rules/homemade { Homemade }
import ../rules/name { fitted }
import ../rules/work { Work, read_work, write_work }
import ./kitchen
import ./shelf

const blank = write_work(Work {})

live saved = storage.slot("noodles-draft", blank, on.outside_change: forget_edits())
var edits = Edits()

live work = read_work(@saved.value)
pub live draft = @work.draft
pub live typed_name = @work.typed_name
pub live original = @work.original
pub live can_undo = @edits.can_undo()

// The plate that's being changed, for as long as that change is live.
pub live changing: Homemade? = if @original is some(original) {
  shelf.find_original(original)
} else {
  none
}

pub fn set_draft(next: Draft) { make_edit(Work { ..@work, draft: next }) }

pub fn rename(typed: Str) {
  make_edit(Work { ..@work, typed_name: fitted(typed) }, is_typing: true)
}

pub fn start_afresh(fresh: Draft) { make_edit(Work { draft: fresh }) }

pub fn start_change(made: Homemade) {
  make_edit(Work {
    typed_name: made.offer.name,
    draft: made.offer.draft,
    original: shelf.entry(made.id()).map(plate => Original.of(plate)),
  })
}

fn make_edit(next: Work, is_typing: Bool = false) {
  if next == @work { return }
  @edits.record(@work, is_typing)
  kitchen.call_off()
  store(next)
}

pub fn take_back() {
  earlier = @edits.take_back() else return

  // A tab that was asleep may not have heard that the plate was removed.
  if earlier.original != @original { shelf.read_again() }
  kitchen.call_off()
  store(earlier)
}

// This is no edit, so Undo can't take it back.
pub fn end_change(served: Original) {
  @edits.end_change(served)
  var ended = copy @work
  ended.end_change(served)
  store(ended)
}

fn store(next: Work) { @saved.set(write_work(next)) }

pub fn read_again() { @saved.read_again() }

// Once another tab has changed the draft, Undo here would wipe out its work.
fn forget_edits() {
  kitchen.call_off()
  @edits = Edits()
}
