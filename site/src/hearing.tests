import ./helpers { every_way, route, tangle }
import ./sketch { draw }

fn beats(take hearing: Hearing) -> List<Beat> {
  var seen: List<Beat> = [hearing.beat]
  while hearing.beat != :verdict {
    before = copy hearing.beat
    hearing.beat = hearing.next_beat()
    expect hearing.previous_beat() == before
    seen.push(hearing.beat)
  }

  seen
}

fn hear(sketch: Str, steps: u8) -> Hearing { Hearing(Game(draw(sketch), 0, 0, steps, 0)) }

test "a hearing ends when the steps or the dates run out" {
  two_steps: List<Beat> = [
    :opening, :noticing(1), :striking(1), :noticing(2), :striking(2), :verdict,
  ]
  expect beats(hear("CCCCC", 2)) == two_steps
  expect beats(hear("cCcCc", 5)) == two_steps
  expect beats(hear("ccccc", 2)) == [Beat.opening, :verdict]
  expect beats(hear("CCCCC", 0)) == [Beat.opening, :verdict]
}

test "a reason names all the later dates on the same ways, and no others" {
  hearing = hear("Ccccc cTTtc ceeEc", 3)
  expect hearing.argument.eliminations.map(reason) == [
    "No possible date comes after it.",
    "No possible date comes after it.",
    "The only possible date after it is Museum, and that's already out.",
    "The only possible dates after it are Zoo, Museum and Band, and they're already out.",
  ]
}

test "the board's numbers during play foretell the verdict" (seed: u32, steps: u8) {
  calendar = tangle(seed)
  if not calendar.has_a_way() { return }
  game = Game(calendar, 0, 0, steps % 7, 0)
  verdict = Hearing { ..Hearing(game), beat: :verdict }.scene(none)
  for i, foretold in scene.forecast(calendar, game.steps).cards {
    card = verdict.cards[i]
    match foretold.look {
      :safe => expect card.look == :surprise
      :doomed => expect card.look == :struck and card.number == foretold.number
      else => expect card == foretold
    }
  }
}

test "the verdict says how many steps it took, or that there was nothing to rule out" {
  verdicts =
    ["cCcCc", "ccccc"].map(sketch => Hearing { ..hear(sketch, 3), beat: :verdict }.caption().1)
  expect verdicts == [
    "The class has argued every date away, using 2 of its 3 steps.",
    "No way through the term passes a date, so there's nothing to argue about.",
  ]
}

test "a reason's words name just the dates that follow it on some way" (seed: u32) {
  calendar = tangle(seed)
  if not calendar.has_a_way() { return }
  ways = every_way(calendar)
  for elimination in argue(calendar, 10).eliminations {
    date = elimination.date
    words = reason(elimination).replace(",", "").words().list().map(word => Text(word))
    for spot in calendar.stops() {
      follows = spot.day > date.day and ways.any(way => way.has(date) and way.has(spot))
      expect words.has(name(spot)) == (follows and calendar.cell(spot) == :date)
    }
  }
}

test "a line shows whether its route is closed, and whether any way takes it" (seed: u32) {
  calendar = tangle(seed)
  ways = every_way(calendar)
  lines = scene.lines(calendar, [], :traced)
  expect lines.map(line => line.route) == calendar.routes()
  for line in lines {
    is_taken = ways.any(way => way.has(line.route.from) and way.has(line.route.to))
    expect (line.look == :open) == is_taken
    expect (line.look == :closed) == (calendar.link(line.route) == :closed)
  }
}

test "a reason is still true if open routes lead on to a date that's no longer possible" {
  var calendar = draw("Ccccc ctTtc")
  calendar.set_link(route("t4", "c5"), :closed)
  expect argue(calendar, 1).eliminations.map(reason) == ["No possible date comes after it."]
}

test "a reason that passes over a later date says that it's about the possible ones" (seed: u32) {
  calendar = tangle(seed)
  dates = calendar.stops().filter(spot => calendar.cell(spot) == :date)
  for elimination in argue(calendar, 10).eliminations {
    words = reason(elimination)
    for later in dates.filter(date => calendar.leads_to(elimination.date, date)) {
      expect elimination.later.has(later) or words.contains("possible date")
    }
  }
}
