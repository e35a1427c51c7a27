import random
import ./calendar { Calendar, Lane, Length, Route, Spot }
import ./edits { Edit, Tool }
import ./sketch

// Names a spot by its lane's letter and its day, counting from 1, as in "t3".
pub fn at(name: Str) -> Spot {
  lane = "tcea".find(name[0]) else panic("no such lane")
  day = name[1..].to_int() else panic("no such day")
  Spot { day: day - 1, lane }
}

pub fn spots(names: Str) -> List<Spot> { names.words().list().map(name => at(name)) }

pub fn route(from: Str, to: Str) -> Route { Route { from: at(from), to: at(to) } }

// Makes a tangled calendar from a seed, with some of its routes closed. It may have no way through.
pub fn tangle(seed: u32) -> Calendar {
  var rng = random.new(seed)
  var calendar = Calendar(rng.between(2, 10))
  for _ in 0..rng.between(1, 5) {
    var from = calendar.first_spot()
    for day in 1..calendar.days {
      to = if day == calendar.days - 1 {
        calendar.last_spot()
      } else {
        Spot { day, lane: rng.below(4) }
      }

      for spot in [from, to] {
        calendar.set_cell(spot, if rng.chance(0.6) { :date } else { :stop })
      }

      calendar.set_link(Route { from, to }, if rng.chance(0.07) { :closed } else { :open })
      from = to
    }
  }

  calendar
}

// Draws a calendar by making the editor's changes at random. It may have no way through.
pub fn doodle(seed: u32) -> Calendar {
  var rng = random.new(seed), calendar = sketch.draw("c".repeat(rng.between(2, 10)))
  for _ in 0..rng.below(60) {
    tool = [Tool.stops, :stops, :dates, :dates, :routes][rng.below(5)]
    changes = edits.offered(calendar, tool) + [Edit.add_day, :remove_day]
    change = changes[rng.below(changes.size)]
    if edits.can_make(calendar, change) { edits.make(edit calendar, change) }
  }

  calendar
}

// This is the slow and obvious model: it writes out every way through the calendar.
pub fn every_way(calendar: Calendar) -> List<List<Spot>> {
  var ways: List<List<Spot>> = [[calendar.first_spot()]]
  for day in 1..calendar.days {
    var longer = List<List<Spot>>()
    for way in ways {
      for lane in 0..4 {
        to = Spot { day, lane }
        if calendar.link(Route { from: way[day - 1], to }) == :open { longer.push(way + [to]) }
      }
    }

    ways = longer
  }

  ways.filter(way => way.last() == calendar.last_spot())
}
