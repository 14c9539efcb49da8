// All that the kitchen keeps of a draft, and how that's saved.
import json { Json }
import ./changing { Original, left_after }
import ./code { code_of, read_code }
import ./draft { Draft }
import ./name { fitted }

// The original is the plate that the draft is a change of. changing.stet says when that's live.
pub data Work { typed_name: Text = "", draft: Draft = Draft.empty(2), original: Original? = none }

pub fn Work.end_change(edit self, served: Original) { @original = left_after(served, @original) }

// The original and its stamp lie side by side, since drafts were saved before there were stamps.
pub data SavedDraft { name: Text = "", plate: Text = "", original: Text? = none, stamp: Text = "" }
pub SavedDraft is Json

pub fn write_work(work: Work) -> SavedDraft {
  SavedDraft {
    name: work.typed_name,
    plate: code_of(work.draft),
    original: work.original?.id,
    stamp: work.original?.stamp else "",
  }
}

pub fn read_work(saved: SavedDraft) -> Work {
  Work {
    typed_name: fitted(saved.name),
    draft: read_code(saved.plate) else Draft.empty(2),
    original: saved.original.map(id => Original { id, stamp: saved.stamp }),
  }
}
