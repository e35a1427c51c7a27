// The sentences that describe moves and positions.
import ./calendar { Route }
import ./draft { Need, max_title_length }
import ./edits { Edit }
import ./game { Game, Move, Refusal, Side }
import ./names { full_name, name }
import ./opponent { safe_dates }
import ./runs

pub table side_name(side: Side) -> Str {
  :teacher => "Teacher"
  :class   => "Class"
}

pub fn steps(count: Int) -> Text { count.with_noun("step", "steps") }
pub fn dates(count: Int) -> Text { count.with_noun("date", "dates") }

// Joins words as in "Zoo, Farm and Beach".
pub fn listed(words: [Text], joiner: Str = "and") -> Text {
  if words.size < 2 { return words.join("") }
  "{words[..words.size - 1].join(", ")} {joiner} {words[words.size - 1]}"
}

pub fn route_name(route: Route) -> Text { "{name(route.from)} to {name(route.to)}" }

pub fn command(move: Move) -> Text {
  match move {
    :add_date(spot) => "Put a date on {full_name(spot)}"
    :add_fork(spot) => "Fork through {full_name(spot)}"
    :close(route) => "Close {route_name(route)}"
    :buy_step => "Buy a step"
    :pass => "Pass"
  }
}

pub fn edit_command(change: Edit) -> Text {
  match change {
    :add_stop(spot) => "Add {full_name(spot)}"
    :rub_out(spot) => "Rub out {full_name(spot)}"
    :add_date(spot) => "Put a date on {full_name(spot)}"
    :remove_date(spot) => "Take the date off {full_name(spot)}"
    :add_route(route) => "Join {route_name(route)}"
    :remove_route(route) => "Remove {route_name(route)}"
    :add_day => "Add a day"
    :remove_day => "Remove a day"
  }
}

pub fn report(side: Side, move: Move) -> Text {
  deed = match move {
    :add_date(spot) => "put a date on {full_name(spot)}"
    :add_fork(spot) => "forked through {full_name(spot)}"
    :close(route) => "closed {route_name(route)}"
    :buy_step => "bought a step"
    :pass => "passed"
  }

  "The {side.name} {deed}."
}

pub fn round(game: Game, rounds: Int) -> Text {
  if game.is_over() { return "Time's up" }
  "Round {rounds - (game.turns_left - 1) / 2} of {rounds}"
}

// Suggests just the kinds of move that can be made.
pub fn advice(game: Game) -> Str {
  match game.mover() {
    :teacher => teachers_advice(game.allows(:date), game.allows(:fork), game.dates_left > 0)
    :class => classes_advice(game.allows(:closure), game.allows(:step))
  }
}

table teachers_advice(can_date: Bool, can_fork: Bool, has_dates: Bool) -> Str {
  true  | true  | _     => "Put a date on a stop (+), or fork through an empty space. You need one gold date at the end."
  true  | false | _     => "Put a date on a stop (+). You need one gold date at the end."
  false | true  | true  => "There's nowhere for a date, but you can fork through an empty space."
  false | true  | false => "Your dates are used up, but you can fork through an empty space."
  false | false | _     => "The teacher can only pass."
}

table classes_advice(can_close: Bool, can_buy: Bool) -> Str {
  true  | true  => "Close a route with the scissors, or buy a step. Leave no gold date at the end."
  true  | false => "No steps are left to buy, but you can close a route."
  false | true  => "You can buy a step. Leave no gold date at the end."
  false | false => "The class can only pass."
}

// This is the opponent's own view of a position.
pub fn outlook(game: Game) -> Text {
  count = safe_dates(game).size
  "Against {steps(game.steps)}, {if count == 0 { "no date" } else { dates(count) }} would survive."
}

pub fn best_play(needed: Int) -> Text { "With best play, the class needs {steps(needed)} to win" }

pub fn why_unsaved(needs: [Need]) -> Text {
  "To be saved, it needs {listed(needs.map(need_name))}."
}

fn need_name(need: Need) -> Text {
  match need {
    :title => "a title"
    :shorter_title => "a title of at most {max_title_length} characters"
    :way => "a way through"
  }
}

// Says what would come of a move, or why it can't be made.
pub fn consequence(game: Game, move: Move) -> Text {
  next = game.after(move) catch refusal { return why_not(game, refusal) }
  (was, now) = (runs.longest(game.calendar), runs.longest(next.calendar))
  change = if was == now { "stay at" } else { "go from {was} to" }
  "The longest run would {change} {dates(now)}. {outlook(next)}"
}

fn why_not(game: Game, refusal: Refusal) -> Str {
  match refusal {
    :game_over => "The game is over."
    :not_your_turn => "That's one of the other side's moves."
    :no_dates_left if game.allows(:fork) => "You have no dates left, but you can still add a fork."
    :no_dates_left => "You have no dates left, and can only pass."
    :no_steps_for_sale => "There are no more steps for sale."
    :not_a_free_stop => "A date needs a stop that doesn't have one."
    :already_a_stop => "There's already a stop there."
    :out_of_reach => "No open way through the term would pass there."
    :unused_route => "Nobody can take that route as it is."
    :last_way => "Every way through the term needs that route, so it has to stay open."
  }
}
