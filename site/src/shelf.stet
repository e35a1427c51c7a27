// Keeps My terms in the browser. Each has a key of its own, so that two tabs never write over each
// other's, and a damaged one costs no other.
import json
import page
import ./draft { keeps_the_rules }
import ./terms { Term }

pub const key_prefix = "exam-nobody-expects-term/"

pub data Kept { key id: Text, term: Term }

// Lists the terms, oldest first.
pub fn list() -> List<Kept> {
  claim every kept in result { keeps_the_rules(kept.term) }

  var found = List<Kept>()
  for key in Storage.keys(:local) {
    id = key.strip_prefix(key_prefix) else continue
    if read(id) is some(term) { found.push(Kept { id, term }) }
  }

  found
}

fn read(id: Str) -> Term? { draft.read_term(try Storage.get(:local, "{key_prefix}{id}")) }

// Gives the saved term's id, or none if the browser refuses. If another tab has changed the term
// that this one was to replace, both are kept.
pub fn save(term: Term, replacing: Kept?) -> Text? {
  id: Text = if replacing is some(kept) and read(kept.id) == kept.term {
    kept.id
  } else {
    "{Clock.now().ms()}-{page.uuid()}"
  }

  if Storage.set(:local, "{key_prefix}{id}", json.encode(term)) { id } else { none }
}

pub type Obstacle = changed | browser_refused

// Gives the reason that the term is still there, or none if it's gone, whichever tab deleted it.
pub fn delete(kept: Kept) -> Obstacle? {
  // All that can go is this term, and only if it has just been found to be this very version.
  claim before Storage.set(_, removed, _) {
    removed == "{key_prefix}{kept.id}"
      and last read(kept.id) returned some(found)
      and found == kept.term
  }

  key = "{key_prefix}{kept.id}"
  if Storage.get(:local, key) is none { return none }
  if read(kept.id) != kept.term { return :changed }
  if Storage.set(:local, key, none) { none } else { :browser_refused }
}
