// The special of the day, which is cooked from the date, so everyone gets the same one.
import time
import ./kitchen { Cook }

const months = "Jan Feb Mar Apr May Jun Jul Aug Sep Oct Nov Dec"

// Scores and games are saved under this name, so a date has to keep both its name and its plate.
pub fn special_name(date: time.Date) -> Text {
  "{date.day} {months.words().list()[date.month - 1]} {date.year} Special"
}

pub fn cook_for(date: time.Date) -> Cook { Cook(date.year * 10_000 + date.month * 100 + date.day) }
