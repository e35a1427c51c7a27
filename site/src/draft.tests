import ./helpers { at, doodle, every_way }

fn titled(title: Str) -> Draft { Draft { ..Draft.blank(), title } }

test "whatever is drawn comes back from its term, which can be saved if it has a way" (
  seed: u32,
  rounds: Rounds,
  dates: Supply,
  steps: Steps,
  steps_for_sale: Supply,
) {
  draft = Draft { title: "Mine", calendar: doodle(seed), rounds, dates, steps, steps_for_sale }
  expect Draft.copy_of(draft.term()) == draft
  has_a_way = not every_way(draft.calendar).is_empty()
  expect is_savable(draft.term()) == has_a_way and draft.needs().is_empty() == has_a_way
}

test "a copy of any of the six can be saved, with three rounds at most and no extra step" {
  for term in terms.all {
    copied = Draft.copy_of(term).term()
    expect is_savable(copied) and not is_savable(term)
    expect copied.calendar() == term.calendar() and copied.start(:class).steps == term.steps
  }

  expect terms.all.map(term => Int(Draft.copy_of(term).rounds)) == [2, 2, 3, 3, 3, 3]
}

test "a title has 1 to 40 characters once it's trimmed" {
  expect titled(" \t\u{a0}\u{3000}").needs() == [:title]
  expect titled("x".repeat(41)).needs() == [:shorter_title]
  title = each("x", "ñ", "🎓").repeat(each(1, 40))
  term = titled("  {title}\u{a0}").term()
  expect term.title == title and is_savable(term)
}

test "a term with a title or a figure that the editor doesn't allow is refused" {
  good = titled("Mine").term()
  expect is_savable(good)
  for title in ["", " Mine", "Two\nlines", "x".repeat(41)] {
    expect not is_savable(Term { ..good, title })
  }

  expect not is_savable(
    each(
      Term { ..good, rounds: 4 },
      Term { ..good, dates: 4 },
      Term { ..good, steps: 0 },
      Term { ..good, steps: 11 },
      Term { ..good, steps_for_sale: 4 },
      Term { ..good, moral: "You will win." },
      Term { ..good, sketch: "x" },
    )
  )
}

test "a calendar that the editor couldn't draw is refused" {
  calendar = sketch.draw(each("ctac", "ccc tcc", "ccc cct"))
  expect calendar.has_a_way() and not is_savable(Draft { ..titled("Mine"), calendar }.term())
}

test "a drawing with a stop after the term, a route to nowhere or a stray bit is refused" {
  var drawing = Drawing(sketch.draw("ccccc"))
  (name, bit) =
    each(("c6", 16), ("c1", 1), ("c5", 2), ("t2", 2), ("t2", 32), ("c2", 64), ("c10", 2))
  drawing.spots[at(name).index()] |= u8(bit)
  expect not is_savable(Term { ..titled("Mine").term(), drawing })
}
