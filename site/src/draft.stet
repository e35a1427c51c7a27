// A term as it stands in the editor, and the rules for saving one.
import json
import unicode
import ./calendar { Calendar }
import ./drawing { Drawing, are_alike }
import ./edits { is_drawable }
import ./sketch
import ./terms { Term }

pub const max_title_length = 40
pub const max_rounds = 3
pub const max_supply = 3
pub const max_steps = 10

pub type Rounds = u8 where it <= max_rounds
pub type Supply = u8 where it <= max_supply
pub type Steps = u8 where 1 <= it <= max_steps

pub data Draft {
  title: Text,
  calendar: Calendar,
  rounds: Rounds,
  dates: Supply,
  steps: Steps,
  steps_for_sale: Supply,
}

pub fn Draft.blank() -> Draft {
  Draft { ..Draft.copy_of(terms.all[0]), title: "", calendar: sketch.draw("ccccc") }
}

pub fn Draft.copy_of(term: Term) -> Draft {
  Draft {
    title: term.title,
    calendar: term.calendar(),
    rounds: min(term.rounds, max_rounds),
    dates: term.dates,
    steps: term.steps,
    steps_for_sale: term.steps_for_sale,
  }
}

pub fn Draft.term(self) -> Term {
  claim result.is_drawn() and result.title == unicode.trim(@title)
  claim result.rounds == @rounds and result.dates == @dates
  claim result.steps == @steps and result.steps_for_sale == @steps_for_sale
  claim if is_drawable(@calendar) { are_alike(result.calendar(), @calendar) }

  Term {
    title: unicode.trim(@title),
    moral: "",
    sketch: "",
    drawing: Drawing(@calendar),
    rounds: @rounds,
    dates: @dates,
    steps: @steps,
    steps_for_sale: @steps_for_sale,
  }
}

pub type Need = title | shorter_title | way

// Lists what's still needed before this can be saved.
pub fn Draft.needs(self) -> List<Need> {
  spec length = unicode.trim(@title).char_count()
  claim result.has(:title) == (length == 0) and result.has(:shorter_title) == (length > 40)
  claim result.has(:way) == not @calendar.has_a_way()

  var needs = List<Need>()
  title_length = unicode.trim(@title).char_count()
  if title_length == 0 { needs.push(:title) }
  if title_length > max_title_length { needs.push(:shorter_title) }
  if not @calendar.has_a_way() { needs.push(:way) }
  needs
}

// This defines the rules for a drawn term.
pub spec fn keeps_the_rules(term: Term) -> Bool {
  term.is_drawn()
    and term.title == unicode.trim(term.title)
    and 1 <= term.title.char_count() <= 40
    and term.rounds <= 3
    and term.dates <= 3
    and 1 <= term.steps <= 10
    and term.steps_for_sale <= 3
    and is_drawable(term.calendar())
    and term.calendar().has_a_way()
}

// Says whether the editor could have saved this term. One from a link or from storage may have been
// written by anyone.
pub fn is_savable(term: Term) -> Bool {
  claim if result { keeps_the_rules(term) }
  claim never panics

  drawing = term.drawing else return false
  draft = Draft {
    title: term.title,
    calendar: drawing.calendar(),
    rounds: Rounds.of(term.rounds) else return false,
    dates: Supply.of(term.dates) else return false,
    steps: Steps.of(term.steps) else return false,
    steps_for_sale: Supply.of(term.steps_for_sale) else return false,
  }

  is_one_line = not term.title.has('\n') and not term.title.has('\r')
  is_one_line
    and edits.can_draw(draft.calendar)
    and draft.needs().is_empty()
    and draft.term() == term
}

// Reads a drawn term from its JSON, in storage or in a link.
pub fn read_term(text: Str) -> Term? {
  claim if result is some(term) { keeps_the_rules(term) }
  claim every term: Term {
    if json.spells(text, term) and is_savable(term) { result == term }
  }

  term = try json.try_decode<Term>(text)
  if is_savable(term) { term } else { none }
}
