import ./draft { Draft }
import ./helpers { doodle }

test "a link gives back its term, and no part of one gives any" (seed: u32, title: Text, cut: u16) {
  term = Draft { ..Draft.blank(), title: "#{title.first_bytes(39)}", calendar: doodle(seed) }.term()
  fragment = fragment_for(term)
  expect term_in(fragment) == (if is_savable(term) { some(term) } else { none })
  part = fragment[..1 + cut % (fragment.size - 1)]
  expect is_link(part) and term_in(part) is none
}
