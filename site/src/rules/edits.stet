// The kitchen's Undo.
import ./changing { Original }
import ./work { Work }

// `earlier` has the work as it was before each edit, oldest first.
pub type Edits { earlier: List<Work> = [], is_typing: Bool = false }

pub fn Edits.new() -> Edits { Edits {} }

pub fn Edits.can_undo(self) -> Bool { not @earlier.is_empty() }

// A run of typing in the name is one edit.
pub fn Edits.record(edit self, before: Work, is_typing: Bool) {
  if not (is_typing and @is_typing) { @earlier.push(before) }
  @is_typing = is_typing
}

pub fn Edits.take_back(edit self) -> Work? {
  @is_typing = false
  @earlier.pop()
}

pub fn Edits.end_change(edit self, served: Original) {
  // Undo still brings back every draft and name, and any change of another plate, but none of this.
  claim @earlier.size == old @earlier.size
  claim every i, was in old @earlier {
    @earlier[i] == if was.original?.id == served.id { Work { ..was, original: none } } else { was }
  }

  for edit work in @earlier { work.end_change(served) }
}
