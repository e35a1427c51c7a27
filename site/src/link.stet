// A link holds a whole term after its "#", which no host sees or has to understand. It's in base64,
// so that a mail or chat program finds nothing in it to escape or trim.
import codec
import json
import ./draft { is_savable, keeps_the_rules, read_term }
import ./terms { Term }

const prefix = "term="

pub fn fragment_for(term: Term) -> Text { "{prefix}{codec.base64_url(json.encode(term))}" }

// A link may have been cut off anywhere, even within the prefix.
pub fn is_link(fragment: Str) -> Bool {
  not fragment.is_empty() and (fragment.starts_with(prefix) or prefix.starts_with(fragment))
}

pub fn term_in(fragment: Str) -> Term? {
  claim if result is some(term) { keeps_the_rules(term) }

  bytes = try codec.from_base64(try fragment.strip_prefix(prefix))
  read_term(try bytes.utf8())
}

// Any term that can be saved comes through its link unchanged.
pub proof fn comes_through(term: Term) {
  claim if is_savable(term) {
    is_link(fragment_for(term)) and term_in(fragment_for(term)) == term
  }
}
