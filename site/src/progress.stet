// A player's progress is their wins and their latest choices, which are kept between visits.
import json { Json }
import ./game { Game, Side }
import ./opponent { Skill }
import ./seat { Seat }
import ./sitting { Setup, Sitting }
import ./terms { Term }

// A term is saved by its title.
pub data Win { term: Text, side: Side, skill: Skill }
Win is Json

pub data Progress {
  wins: List<Win> = [],
  term: Text = "",
  seat: Seat = :teacher,
  skill: Skill = :sharp,
}

Progress is Json

// Reads what's saved, which may be damaged. It gives none only if that's no JSON object at all.
pub fn read_progress(text: Str) -> Progress? {
  // Progress that's undamaged is read exactly as it was saved.
  claim every saved: Progress {
    if json.spells(text, saved) { result == saved }
  }

  json.try_decode<Progress>(text) else (salvage(text) catch _ { return none })
}

// Reads each win and each choice by itself. One that can't be read is as on a first visit.
fn salvage(text: Str) -> Progress {
  // Without these options, one damaged part would fail the whole parse, and cost every star. A
  // damaged name may repeat another, and a damaged value may be nested past the parser's limit.
  document = json.parse_with(text, json.Options { allow_duplicates: true, keep_deeper_raw: true })
  var found = Progress {}
  for member in document.root().entries() {
    match member.name {
      "wins" => for item in member.value.as_list() else continue {
        found.wins.push(read_part<Win>(item) else continue)
      }
      "term" => found.term = read_part<Text>(member.value) else continue
      "seat" => found.seat = read_part<Seat>(member.value) else continue
      "skill" => found.skill = read_part<Skill>(member.value) else continue
      else => {}
    }
  }

  found
}

fn read_part<T: Json + Owned>(part: json.Node) -> T? { json.try_decode<T>(part.json()) }

pub fn Progress.add(edit self, win: Win) {
  // No earlier win is lost, and none is made up.
  claim every other: Win { @wins.has(other) == (other == win or old @wins.has(other)) }

  if not @wins.has(win) { @wins.push(win) }
}

// Gives the win that a game has earned, if any. `position` has to be the sitting's own, which is
// `sitting.transcript().position()`. The caller has that already, so it isn't replayed or checked.
pub fn win_in(sitting: Sitting, position: Game) -> Win? {
  spec setup = sitting.setup
  claim (result is not none)
    == (setup.seat.has_won(position)
      and setup.term.is_one_of_the_six()
      and sitting.handover is none)
  claim if result is some(win) {
    win == Win { term: setup.term.title, side: position.leader(), skill: setup.skill }
  }

  Setup { term, seat, skill } = sitting.setup
  if not seat.has_won(position) or not term.is_one_of_the_six() or sitting.has_changed_hands() {
    return none
  }

  Win { term: term.title, side: position.leader(), skill }
}

// Counts the stars for the hardest opponent that's been beaten.
pub fn Progress.stars(self, term: Term, side: Side) -> Int {
  spec beaten = Skill.all.filter(skill => @wins.has(Win { term: term.title, side, skill }))
  claim every skill in beaten { skill.stars <= result }
  claim if beaten.is_empty() {
    result == 0
  } else {
    any skill in beaten { skill.stars == result }
  }

  @wins.filter(win => win.term == term.title and win.side == side).map(win => win.skill.stars).max()
    else 0
}

// Gives whichever of the six was chosen last, or else the first.
pub fn Progress.latest_term(self) -> Term {
  claim result.is_one_of_the_six()

  terms.all.first_where(term => term.title == @term) else terms.all[0]
}

// Gives the game to open the page with: the one that was left, or else a new one.
pub fn Progress.opening(self, left: Sitting?) -> Sitting {
  claim if left is some(game) and game.is_lawful() {
    result == game
  } else {
    result.moves.is_empty() and result.setup.term.is_one_of_the_six()
  }

  if left is some(game) and game.is_lawful() { return game }
  Sitting { setup: Setup { term: @latest_term(), seat: @seat, skill: @skill }, moves: [] }
}
