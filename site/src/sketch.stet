// A short way to write a calendar down. Each word is one way through it, with a letter for each
// day: t for a field trip, c for the classroom, e for an elective and a for an after-school club.
// A capital marks a date. So "cCcC cTtC" forks on the second day, and joins up on the fourth.
import ./calendar { Calendar, Lane, Length, Route, Spot }

fn lane_of(letter: u8) -> Lane {
  match letter {
    't' | 'T' => 0
    'c' | 'C' => 1
    'e' | 'E' => 2
    'a' | 'A' => 3
    else => panic("a sketch only has the letters t, c, e and a")
  }
}

pub fn draw(sketch: Str) -> Calendar {
  (first_way, _) = sketch.cut(' ')
  var calendar = Calendar(Length.of(first_way.size) else panic("a term has 2 to 10 days"))
  for way in sketch.words() { add_way(edit calendar, way) }

  calendar
}

fn add_way(edit calendar: Calendar, way: Str) {
  for day, letter in way.bytes {
    spot = Spot { day, lane: lane_of(letter) }
    if letter is 'A'..='Z' {
      calendar.set_cell(spot, :date)
    } else if calendar.cell(spot) == :empty {
      calendar.set_cell(spot, :stop)
    }

    if day > 0 {
      from = Spot { day: day - 1, lane: lane_of(way[day - 1]) }
      calendar.set_link(Route { from, to: spot }, :open)
    }
  }
}
