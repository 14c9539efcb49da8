// What the card says between twists.
import ../rules/game { Game }
import ../rules/search { Verdict }
import ./words { twist_in_words }

const dead_end = "What's left can't feed everyone now. Undo, and try another way."
const cannot_tell = "The chef can't tell if this can still be finished."

// `verdict` is none until the chef has one, and `news` is empty if the last twist made none.
pub fn remark_on(game: Game, verdict: Verdict?, news: Str, is_asked: Bool) -> Text {
  // Once the chef has looked, a card with no warning means that there's a way to finish.
  claim if verdict is not none
      and not (result.ends_with(dead_end) or result.ends_with(cannot_tell)) {
    verdict is some(:found(_))
  }

  // A chef who gives up still tells the news, and doesn't pass the plate off as a dead end.
  claim if verdict == Verdict.gave_up { result.starts_with(news) and result.ends_with(cannot_tell) }

  // Asking the chef clears the news, so any that's here is newer than the question.
  match verdict {
    some(:impossible) => dead_end
    some(:gave_up) => if news.is_empty() { cannot_tell } else { "{news} {cannot_tell}" }
    _ if not news.is_empty() => news
    _ if not is_asked => game.dish.note
    none => "The chef is thinking…"
    some(:found(way)) => {
      twist = twist_in_words(way[0], game.plate.ring_count())
      "Twist {twist}. You can finish in {way.size.with_noun("more turn", "more turns")}."
    }
  }
}
