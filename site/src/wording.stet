// The sentences that describe moves and positions.
import ./calendar { Route }
import ./game { Game, Move, Refusal, Side }
import ./names { full_name, name }
import ./opponent { safe_dates }
import ./runs

pub table side_name(side: Side) -> Str {
  :teacher => "Teacher"
  :class   => "Class"
}

pub fn steps(count: Int) -> Text { count.with_noun("step", "steps") }
pub fn dates(count: Int) -> Text { count.with_noun("date", "dates") }

// Joins words as in "Zoo, Farm and Beach".
pub fn listed(words: [Text], joiner: Str = "and") -> Text {
  if words.size < 2 { return words.join("") }
  "{words[..words.size - 1].join(", ")} {joiner} {words[words.size - 1]}"
}

pub fn route_name(route: Route) -> Text { "{name(route.from)} to {name(route.to)}" }

pub fn command(move: Move) -> Text {
  match move {
    :add_date(spot) => "Put a date on {full_name(spot)}"
    :add_fork(spot) => "Fork through {full_name(spot)}"
    :close(route) => "Close {route_name(route)}"
    :buy_step => "Buy a step"
    :pass => "Pass"
  }
}

pub fn advice(game: Game) -> Str {
  match game.mover() {
    :teacher if game.dates_left == 0 =>
      "Your dates are all used, so fork through an empty space, or pass."
    :teacher => "Put a date on a stop, or fork through an empty space. Make one way pass more dates than the class has steps."
    :class if game.steps_for_sale == 0 =>
      "There are no more steps for sale, so close a route, or pass."
    :class =>
      "Close a route, or buy a step. Leave no way that passes more dates than you have steps."
  }
}

pub fn survivors(game: Game) -> Text {
  count = safe_dates(game).size
  if count == 0 { "no date would survive" } else { "{dates(count)} would survive" }
}

// Says what would come of a move, or why it can't be made.
pub fn consequence(game: Game, move: Move) -> Text {
  next = game.after(move) catch refusal { return why_not(refusal) }
  (was, now) = (runs.longest(game.calendar), runs.longest(next.calendar))
  change = if was == now { "stay at" } else { "go from {was} to" }
  "The longest run would {change} {dates(now)}. Against {steps(next.steps)}, {survivors(next)}."
}

table why_not(refusal: Refusal) -> Str {
  :game_over         => "The game is over."
  :not_your_turn     => "That's one of the other side's moves."
  :no_dates_left     => "You have no dates left, but you can still add a fork."
  :no_steps_for_sale => "There are no more steps for sale."
  :not_a_free_stop   => "A date needs a stop that doesn't have one."
  :already_a_stop    => "There's already a stop there."
  :out_of_reach      => "No open way through the term would pass there."
  :unused_route      => "Nobody can take that route as it is."
  :last_way          => "Every way through the term needs that route, so it has to stay open."
}
