// Makes up new terms, and has the solver balance each one as finely as those in terms.stet.
import random { Rng }
import ./calendar { Calendar, classroom, lane_count }
import ./game { Side }
import ./runs
import ./search { Solver, rightful_winner }
import ./sketch
import ./terms { Term }

const days = 8
const ways = 3

// This says that either side can force a win, from the start that's set up for it.
spec fn is_balanced(term: Term) -> Bool {
  every side: Side {
    if term.start(side) returns game { rightful_winner(game) == side }
  }
}

pub fn make_term(seed: u32) -> Term {
  claim is_balanced(result)

  var rng = random.new(seed)

  // allow(may-not-terminate): Many random sketches are good ones, so one soon turns up.
  loop {
    sketched = List.filled_by(ways, _ => wander(edit rng)).join(" ")
    if is_worth_playing(sketch.draw(sketched)) and balanced(sketched) is some(term) { return term }
  }
}

// Says whether a term has a pop quiz's form, without solving it to see that it's balanced.
pub fn is_quiz(term: Term) -> Bool {
  claim if result {
    term.rounds == 3 and term.dates == 1 and term.steps_for_sale == 1 and 1 <= term.steps <= days
  }

  claim if result { sketch.draw(term.sketch).has_a_way() }

  words = term.sketch.words().list()
  term == quiz(term.sketch, term.steps)
    and 1 <= term.steps <= days
    and words.size == ways
    and words.join(" ") == term.sketch
    and words.all(way => is_way(way))
    and sketch.draw(term.sketch).has_a_way()
}

// Says whether `wander` could have written this.
fn is_way(way: Str) -> Bool {
  lanes = way.bytes.filter_map(letter => sketch.lane_of(letter))
  way.size == days
    and lanes.size == days
    and lanes[0] == classroom
    and lanes[days - 1] == classroom
    and every day in 1..days { (lanes[day] - lanes[day - 1]).abs() <= 1 }
}

// Writes one way from the first classroom to the last, which drifts by a lane at a time.
fn wander(edit rng: Rng) -> Text {
  var way = "", lane = classroom
  for day in 0..days {
    way.push(sketch.letter_for(lane, rng.chance(0.3)))
    room = max(days - 2 - day, 0)
    lane = (lane + rng.between(-1, 1)).clamp(
      max(classroom - room, 0),
      min(classroom + room, lane_count - 1),
    )
  }

  way
}

// A term is dull if the ways hardly part, or if it has too few dates to argue about.
fn is_worth_playing(calendar: Calendar) -> Bool {
  calendar.stops().size >= 2 * days and 3 <= runs.longest(calendar) <= 5
}

// Gives the class the most steps that the teacher can still beat, if that's at least one.
fn balanced(sketched: Str) -> Term? {
  claim if result is some(term) { is_balanced(term) }

  var solver = Solver(), best: Term? = none
  for steps in 1..days + 1 {
    invariant if best is some(last) {
      last == quiz(sketched, u8(steps - 1))
        and if last.start(:teacher) returns game { rightful_winner(game) == :teacher }
    }

    term = quiz(sketched, u8(steps))
    if solver.winner(term.start(:teacher)) == :class { return best }
    best = term
  }

  none
}

fn quiz(sketched: Str, steps: u8) -> Term {
  Term {
    title: "Pop Quiz",
    moral: "Nobody has seen this calendar before.",
    sketch: sketched,
    rounds: 3,
    dates: 1,
    steps,
    steps_for_sale: 1,
  }
}
