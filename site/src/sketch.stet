// A short way to write a calendar down. Each word is one way through it, with a letter for each
// day: t for a field trip, c for the classroom, e for an elective and a for an after-school club.
// A capital marks a date. So "cCcC cTtC" forks on the second day, and joins up on the fourth.
import ./calendar { Calendar, Day, Lane, Length, Route, Spot }

// These are in the order of the lanes.
const stop_letters = "tcea"
const date_letters = stop_letters.upper_ascii()

pub fn letter_for(lane: Lane, has_date: Bool) -> u8 {
  if has_date { date_letters[lane] } else { stop_letters[lane] }
}

pub fn lane_of(letter: u8) -> Lane? {
  Lane.of(try (stop_letters.find(letter) else date_letters.find(letter)))
}

fn spot_on(way: Str, day: Day) -> Spot {
  Spot { day, lane: lane_of(way[day]) else panic("a sketch only has the letters t, c, e and a") }
}

pub fn draw(sketch: Str) -> Calendar {
  (first_way, _) = sketch.cut(' ')
  var calendar = Calendar(Length.of(first_way.size) else panic("a term has 2 to 10 days"))
  for way in sketch.words() { add_way(edit calendar, way) }

  calendar
}

fn add_way(edit calendar: Calendar, way: Str) {
  for day, letter in way.bytes {
    spot = spot_on(way, day)
    if letter is 'A'..='Z' {
      calendar.set_cell(spot, :date)
    } else if calendar.cell(spot) == :empty {
      calendar.set_cell(spot, :stop)
    }

    if day > 0 {
      calendar.set_link(Route { from: spot_on(way, day - 1), to: spot }, :open)
    }
  }
}
