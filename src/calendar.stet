// The game takes place in a February that starts on a Monday.

pub const first_day = 1
pub const last_day = 28

// The only day on which the catcher is in the yard.
pub const last_tuesday = 9

pub type Day = Int where first_day <= it <= last_day

// The weekend on which the player may throw.
pub type ThrowDay = Int where 12 <= it <= 14

const weekdays: List<Text> = ["Mon", "Tue", "Wed", "Thu", "Fri", "Sat", "Sun"]
const days_in_january = 31

// Names a day, as in "Tue 9". A hoop can point outside February, so this also takes the days of
// the months on either side, counted from February's.
pub fn name(day: Int) -> Text {
  weekday = weekdays[(day - first_day).floor_mod(7)]
  if day < first_day { return "{weekday} {day + days_in_january} January" }
  if day > last_day { return "{weekday} {day - last_day} March" }
  "{weekday} {day}"
}

expect name(last_tuesday) == "Tue 9"
expect name(1) == "Mon 1"
expect name(28) == "Sun 28"
expect name(0) == "Sun 31 January"
expect name(29) == "Mon 1 March"
