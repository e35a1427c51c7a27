// What the days, lanes and stops are called. No two stops share a name, so an explanation can
// point to one with a single word.
import icons { Drawing }
import ./calendar { Day, Spot }

pub const lanes: List<Text> = ["Field trips", "Classroom", "Electives", "Clubs"]

const weekdays: List<Text> = ["Mon", "Tue", "Wed", "Thu", "Fri"]

// Term starts on Monday the 1st, and there's no school on weekends.
pub fn day_name(day: Day) -> Text { "{weekdays[day % 5]} {day + 1 + day / 5 * 2}" }

pub data Activity { name: Text, icon: Drawing }

pub fn activity(spot: Spot) -> Activity {
  (name, icon) = match spot.lane {
    0 => field_trip(spot.day)
    1 => lesson(spot.day)
    2 => elective(spot.day)
    else => club(spot.day)
  }

  Activity { name, icon }
}

pub fn name(spot: Spot) -> Text { activity(spot).name }

pub fn full_name(spot: Spot) -> Text { "{name(spot)} ({day_name(spot.day)})" }

// Only the classroom is used on the first and last days, so the other lanes have eight names.
table field_trip(day: Day) -> (Str, Drawing) {
  1    => ("Zoo", icons.paw_print)
  2    => ("Museum", icons.landmark)
  3    => ("Farm", icons.tractor)
  4    => ("Castle", icons.castle)
  5    => ("Beach", icons.shell)
  6    => ("Harbor", icons.anchor)
  7    => ("Camp", icons.tent)
  else => ("Hills", icons.mountain)
}

table lesson(day: Day) -> (Str, Drawing) {
  0    => ("Math", icons.calculator)
  1    => ("History", icons.scroll)
  2    => ("Biology", icons.microscope)
  3    => ("Poetry", icons.feather)
  4    => ("Physics", icons.atom)
  5    => ("French", icons.languages)
  6    => ("Algebra", icons.sigma)
  7    => ("Maps", icons.globe)
  8    => ("Logic", icons.brain)
  else => ("Reading", icons.book_open)
}

table elective(day: Day) -> (Str, Drawing) {
  1    => ("Drama", icons.drama)
  2    => ("Pottery", icons.amphora)
  3    => ("Band", icons.guitar)
  4    => ("Art", icons.palette)
  5    => ("Coding", icons.code)
  6    => ("Cooking", icons.chef_hat)
  7    => ("Photo", icons.camera)
  else => ("Film", icons.clapperboard)
}

table club(day: Day) -> (Str, Drawing) {
  1    => ("Choir", icons.mic_vocal)
  2    => ("Chess", icons.crown)
  3    => ("Robots", icons.bot)
  4    => ("Garden", icons.sprout)
  5    => ("Stars", icons.telescope)
  6    => ("Rowing", icons.sailboat)
  7    => ("Puzzles", icons.puzzle)
  else => ("Cycling", icons.bike)
}
