// The chef gives hints, and notices when a plate can no longer be finished.
import ../rules/advice { Opinion, advice_for, ponder }
import ../rules/plate { Plate, Twist }
import ../rules/search { Search, Verdict }
import ../rules/search_limits { max_positions, positions_per_frame }
import ./hands
import ./session
import ./show

// Both of these name the plate that they're about, so that neither can outlive it.
var asked_about: Plate? = none
var opinion: Opinion? = none

pub live is_asked = @asked_about == session.game.plate
pub live verdict: Verdict? = advice_for(session.game, @opinion)
pub live is_dead_end = @verdict == Verdict.impossible
pub live hint: Twist? = if @is_asked and @verdict is some(:found(way)) { way.first() } else { none }

// Twists alone can be taken back by twisting, so only a slurp can lead to a dead end.
live has_anyone_eaten = session.game.has_anyone_eaten()

pub fn ask() {
  if session.is_won { return }
  @asked_about = session.game.plate
  session.clear_news()
}

task forget_the_question {
  restart on session.game

  if not @is_asked { @asked_about = none }
}

task think {
  run while @verdict is none and (@is_asked or @has_anyone_eaten) and not show.is_playing
  restart on session.game

  var search = Search(session.game.plate, max_positions)
  loop {
    _ = await Window.next_frame()

    // The search waits while a ring is held, so that it never makes a drag stutter.
    if hands.grip is not none { continue }
    if ponder(edit search, positions_per_frame) is some(found) {
      @opinion = found
      return
    }
  }
}
