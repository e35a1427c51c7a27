// These are about what comes back after a reload.
import random
import test_tabs { BrowserTab, css, open_blank_tab, open_tab, role, wait }
import ./page_helpers {
  at_rest, caption, cards, choose_term, click_each, is_asking, moves, numbers, open_for_two,
  open_straight_week, stars,
}
import ./game { Game }
import ./opponent { choose }
import ./search { options }
import ./seat { holds, lone_side }
import ./storage_helpers {
  game_key, open_with_saved, progress_key, saved_first_week, saved_quiz, saved_two_stars,
}
import ./wording

with test_tabs

test "a reload brings back both moves, and the page replies once even if it hadn't yet" {
  tab = open_tab("/")
  opening = at_rest(tab)
  tab.click("Put a date on Poetry (Thu 4)")
  wait(each(0s, 1205ms, 2s))
  tab.reload()
  wait(10s)
  expect caption(tab)[0] == "Your move, Teacher"
  expect tab.texts(css(".teacher .supply, .round")) == ["0 dates to add", "Round 2 of 2"]
  expect moves(tab)
    == ["The teacher put a date on Poetry (Thu 4).", "The class closed Math to Zoo."]
  expect cards(tab, "safe") == ["Drama"] and cards(tab, "cut_off") == ["Zoo", "Museum", "Poetry"]
  tab.click("Take back")
  expect at_rest(tab) == opening and tab.texts(css(".teacher .supply")) == ["1 date to add"]
  tab.reload()
  expect at_rest(tab) == opening
}

test "a pop quiz comes back, with the teacher's move and the class's extra step" {
  set_time_limit(120s)
  tab = open_tab("/")
  click_each(tab, ["Terms", "Pop quiz: make up a new calendar"])
  wait(1s)
  steps = tab.count(css(".pips .step"))
  tab.click("Class")
  wait(2s)
  before = at_rest(tab)
  tab.reload()
  wait(5s)
  expect at_rest(tab) == before and tab.texts(css(".notebook h2")) == ["Pop Quiz"]
  expect moves(tab).size == 1 and tab.count(css(".pips .step")) == steps + 1
}

test "a finished game comes back at its verdict, and its last move can be taken back" {
  tab = open_for_two()
  click_each(tab, ["Pass", "Pass", "Pass", "Pass"])
  wait(3s)
  always(() => not tab.has_text(css(".desk"), "thinking"), () => tab.reload())
  expect caption(tab)[0] == "Surprise! The teacher wins"
  expect cards(tab, "surprise") == ["Zoo", "Drama"]
  tab.click("Take back")
  expect caption(tab)[0] == "Your move, Class" and moves(tab).size == 3
}

test "a preview, a hint or a rehearsal doesn't come back" {
  tab = open_for_two()
  tab.click("Put a date on Poetry (Thu 4)")
  before = at_rest(tab)
  match each(0, 1, 2) {
    0 => tab.focus("Close Math to Zoo")
    1 => tab.click("Hint")
    else => tab.click("Rehearse")
  }

  wait(1s)
  expect tab.screen() != before[0]
  tab.reload()
  expect caption(tab)[0] == "Your move, Class" and at_rest(tab) == before
}

test "two tabs each go on with their own game, and a later visit has the one changed last" {
  tab = open_for_two()
  other = open_tab("/")
  choose_term(other, "Permission Slips")
  tab.click("Put a date on Poetry (Thu 4)")
  other.click("Pass")
  tab.click("Buy a step")
  expect moves(tab).size == 2 and moves(other) == ["The teacher passed."]
  expect at_rest(open_tab("/")) == at_rest(tab)

  // Only a change counts, and taking a move back is one.
  click_each(tab, ["Rehearse", "Back to the game"])
  other.click("Take back")
  click_each(tab, ["Hint", "Rehearse"])
  last = at_rest(other)
  other.close()
  tab.close()
  expect at_rest(open_tab("/")) == last
}

// The model keeps each position in which a person moved, as the page did before it saved games.
test "a page that's reloaded after every step plays on as one that never is" {
  set_time_limit(120s)
  (seat, seed) = (each(Seat.teacher, :class, :both), each(1, 2))
  (term, tab, steady) = (terms.all[seed], open_tab("/"), open_tab("/", browser: "steady"))
  var rng = random.new(seed), game = term.start(lone_side(seat) else :teacher)
  var earlier = List<Game>()
  for either in [tab, steady] {
    choose_term(either, term.title)
    either.click(seat.label)
  }

  for _ in 0..10 {
    tab.reload()
    wait(30s)
    if not game.is_over() and not holds(seat, game.mover()) {
      game = game.after(choose(game, :sharp))
    }

    expect at_rest(tab) == at_rest(steady)
    expect tab.is_enabled("Take back") == not earlier.is_empty()
    if not earlier.is_empty() and not game.is_over() {
      tab.click("Watch")
      tab.click("Keep playing")
    }

    allowed = options(game)
    var control = "Take back"
    if (game.is_over() or rng.chance(0.25)) and earlier.pop() is some(position) {
      game = position
    } else {
      option = allowed[rng.below(allowed.size)]
      earlier.push(game)
      (game, control) = (option.game, wording.command(option.move))
    }

    for either in [tab, steady] { either.click(control) }
  }
}

test "a game that was saved in this form comes back" {
  (game, title) = each((saved_first_week, "The First Week"), (saved_quiz, "Pop Quiz"))
  tab = open_with_saved(game)
  expect tab.texts(css(".notebook h2")) == [title] and moves(tab).size == 2
}

test "a saved game that's missing, damaged or against the rules is dropped, and the stars stay" {
  tab = open_with_saved(
    each(
      none,
      "nonsense",
      saved_first_week[..100],
      saved_first_week.replace(`"pass"`, `"pass",{"add_date":{"day":3,"lane":1}}`),
      saved_first_week.replace(`"pass"`, `"pass","pass","pass","pass"`),
      saved_first_week.replace(`"day":0`, `"day":10`),
      saved_first_week.replace(`"dates":1`, `"dates":2`),
      saved_first_week.replace("cTTcC cEeEC cEaEC", "cTTtt"),
      saved_quiz.replace("cTTtTtTC cceaaaeC cccccccc", "cTTtTtTT cceaaaee ccccccce"),
      saved_quiz.replace("cTTtTtTC", "cTTtTtTCxxx"),
    )
  )
  expect numbers(tab) == ["Zoo 3", "Drama 3", "Museum 2", "Band 2", "Physics 1"]
  expect moves(tab).is_empty() and stars(tab) == ["The First Week, Teacher: 2"]
  tab.click("Pass")
  tab.reload()
  expect moves(tab).size == 1 and stars(tab) == ["The First Week, Teacher: 2"]
}

test "while a game can't be saved, the notebook says so, and nothing covers the desk" {
  tab = open_with_saved(none)
  tab.set_storage_full(true)
  tab.click("Put a date on Poetry (Thu 4)")
  wait(2s)
  expect tab.texts(role(:alert)) == [unsaved]
  expect moves(tab).size == 2 and stars(tab) == ["The First Week, Teacher: 2"]
  tab.set_storage_full(false)
  tab.click("Pass")
  expect tab.texts(role(:alert)).is_empty()
  tab.reload()
  expect moves(tab).size == 3
}

const unsaved = "This game couldn't be saved, so a reload would lose it."

fn count_warnings(tab: BrowserTab) -> Int {
  tab.count(css(".notebook [role=alert]", text: unsaved))
}

test "if the last move can't be saved, the notebook says so all through the argument" {
  tab = open_for_two()
  click_each(tab, ["Put a date on Math (Mon 1)", "Buy a step", "Pass"])
  tab.set_storage_full(true)
  tab.click("Pass")
  expect caption(tab)[0] == "The class makes its case"
  always(() => count_warnings(tab) == 1, () => wait(20s))
  expect tab.texts(css(".result")) == ["The teacher wins"]
  tab.set_storage_full(false)
  tab.click("Take back")
  expect count_warnings(tab) == 0
  tab.reload()
  expect moves(tab).size == 3
}

test "the warning that a game isn't saved shows before, during and after a rehearsal" {
  tab = open_for_two()
  tab.set_storage_full(true)
  for label in [
    "Put a date on Math (Mon 1)",
    "Rehearse",
    "Skip to the verdict",
    "Back to the game",
  ] {
    tab.click(label)
    expect count_warnings(tab) == 1
  }
}

test "at a verdict that overflows the notebook, the warning shows with the newest reason" {
  set_time_limit(120s)
  tab = open_for_two()
  (width, height) = each((1100, 600), (1280, 800))
  tab.set_reduced_motion(true)
  tab.resize(width, height)
  choose_term(tab, "Finals Fortnight")
  tab.set_storage_full(true)
  for _ in 0..8 { tab.press_in("Pass", "enter") }

  tab.click("Skip to the verdict")
  wait(1s)
  (notebook, warning) = (tab.bounding_box(css(".notebook")), tab.bounding_box(css(".unsaved")))

  // The notebook has scrolled, and has taken its heading under the warning.
  expect tab.bounding_box(css(".notebook h2")).y < warning.y + warning.height
  for box in [warning, tab.bounding_box(css(".survivors li:last-child"))] {
    expect max(notebook.y, 0.0) <= box.y and box.y + box.height <= notebook.y + notebook.height
  }
}

// The other browser's storage is never full, so what it holds is the game on the board.
test "whatever the page is showing, the notebook warns just when the game on the board isn't saved" {
  set_time_limit(120s)
  var rng = random.new(each(1, 2, 3)), warned_while_arguing = 0
  (tab, steady) = (open_tab("/"), open_tab("/", browser: "steady"))
  for either in [tab, steady] { click_each(either, ["Both", "Pass"]) }

  controls = [
    "Pass", "Buy a step", "Take back", "Hint", "Rehearse", "Next", "Skip to the verdict",
    "Back to the game", "Play again", "Teacher", "Both", "Watch", "Carry on from here",
    "Start again",
  ]
  for _ in 0..50 {
    if rng.chance(0.3) { tab.set_storage_full(rng.chance(0.6)) }
    within = if is_asking(tab) { "dialog" } else { ".school" }
    offered = controls.filter(label => {
      tab.count(css("{within} button:enabled", text: label)) == 1
        or within != "dialog" and tab.count(css("button:enabled[aria-label='{label}']")) == 1
    })

    control = offered[rng.below(offered.size)]
    for either in [tab, steady] { either.click(control) }

    wait(1500ms)
    is_lost = tab.stored(:local, game_key) != steady.stored(:local, game_key)
    expect (control, count_warnings(tab)) == (control, if is_lost { 1 } else { 0 })
    if is_lost and tab.is_visible("Previous") { warned_while_arguing += 1 }
  }

  expect warned_while_arguing > 0
}

test "another tab's save doesn't take the warning from a game that's still unsaved" {
  (tab, other) = (open_for_two(), open_tab("/"))
  tab.set_storage_full(true)
  tab.click("Put a date on Math (Mon 1)")
  tab.set_storage_full(false)
  other.click("Pass")
  wait(1s)
  expect count_warnings(tab) == 1 and count_warnings(other) == 0
}

test "a reload just before the page's last move doesn't cost the star" {
  tab = open_tab("/")
  tab.click("Put a date on Math (Mon 1)")
  wait(2s)
  tab.click("Hint")
  wait(1s)
  tab.click(css(".hinted"))
  tab.reload()
  expect stars(tab).is_empty()
  wait(2s)
  tab.reload()
  expect tab.texts(css(".result")) == ["You win"] and stars(tab) == ["The First Week, Teacher: 2"]
  click_each(tab, ["Take back", "Class", "Start again"])
  tab.reload()
  expect stars(tab) == ["The First Week, Teacher: 2"]
}

fn says_no_star(tab: BrowserTab) -> Bool {
  tab.has_text(css(".notebook"), "This game has changed hands, so it earns no star.")
}

fn date_math(tab: BrowserTab) {
  tab.click("Put a date on Math (Mon 1)")
  wait(2s)
}

fn pass_and_win(tab: BrowserTab) {
  tab.click("Pass")
  wait(2s)
  tab.click("Skip to the verdict")
  expect tab.texts(css(".result")) == ["You win"]
}

test "a win after a change of opponent earns no star, and Play again earns the new one's" {
  tab = open_tab("/")
  tab.type("Opponent", "sleepy")
  date_math(tab)
  expect moves(tab)[1] == "The class bought a step." and not says_no_star(tab)
  tab.type("Opponent", "ruthless")
  tab.click("Carry on from here")
  expect says_no_star(tab)
  pass_and_win(tab)
  expect says_no_star(tab) and stars(tab).is_empty()
  tab.click("Play again")
  expect not says_no_star(tab)
  date_math(tab)
  pass_and_win(tab)
  expect stars(tab) == ["The First Week, Teacher: 3"]
}

test "handing a game back, taking every move back or opening it again doesn't bring its star back" {
  var tab = open_tab("/")
  date_math(tab)
  click_each(tab, ["Both", "Carry on from here", "Teacher", "Carry on from here"])
  starts_over = each(true, false)
  if starts_over { tab.click("Take back") }
  if each(true, false) { tab = open_tab("/") }
  expect says_no_star(tab)
  if starts_over { date_math(tab) }
  pass_and_win(tab)
  tab.reload()
  expect stars(tab).is_empty()
}

test "declining to carry on, or starting again, doesn't cost the star" {
  tab = open_tab("/")
  date_math(tab)
  if each(true, false) {
    click_each(tab, ["Both", "Keep playing"])
  } else {
    click_each(tab, ["Both", "Carry on from here", "Teacher", "Start again"])
    date_math(tab)
  }

  pass_and_win(tab)
  expect not says_no_star(tab) and stars(tab) == ["The First Week, Teacher: 2"]
}

test "the notebook speaks of a change of hands only in the six terms" {
  tab = if each(true, false) { open_with_saved(saved_quiz) } else { open_straight_week() }
  click_each(tab, ["Pass", "Class", "Carry on from here"])
  expect not says_no_star(tab)
}

test "the players who took over are the latest choices, and the stars stay" {
  tab = open_with_saved(saved_first_week)
  tab.type("Opponent", "sleepy")
  click_each(tab, ["Carry on from here", "Both", "Carry on from here"])
  tab.store(:local, game_key, "nonsense")
  tab.reload()
  expect tab.value("Opponent") == "sleepy" and tab.attribute("Both", "aria-pressed") == "true"
  expect moves(tab).is_empty() and stars(tab) == ["The First Week, Teacher: 2"]
}

test "a damaged side and a damaged win cost the other win nothing, even after the next save" {
  tab = open_tab("/")
  date_math(tab)
  pass_and_win(tab)
  saved = tab.stored(:local, progress_key) else panic("the win was saved")
  damaged = saved
    .replace(`"seat":"teacher"`, `"seat":"x"`)
    .replace(`}]`, `},{"term":"Permission Slips","side":"teacher","skill":"x"}]`)
  expect damaged.split_text(`"x"`).list().size == 3
  tab.store(:local, progress_key, damaged)
  for _ in 0..2 {
    tab.reload()
    expect stars(tab) == ["The First Week, Teacher: 2"]
    choose_term(tab, "Permission Slips")
  }
}

// Each of these is JSON, but not a term's title, a side, an opponent, a win or a list of wins.
const junk: List<Text> = [
  `"x"`,
  `""`,
  "7",
  "1e999",
  "null",
  "true",
  "[]",
  "[7]",
  `{}`,
  `"\ud800"`,
  `{"a":1,"a":2}`,
  "[".repeat(300) + "]".repeat(300),
]

// Writes an object with these names and JSON values. One may be left out, or replaced by junk.
fn write_object(edit rng: random.Rng, members: [(Str, Text)], damaged: Str) -> Text {
  var written = List<Text>()
  for (name, value) in members {
    if name != damaged {
      written.push("\"{name}\":{value}")
    } else if rng.chance(0.9) {
      written.push("\"{name}\":{junk[rng.below(junk.size)]}")
    }
  }

  "\{{written.join(",")}}"
}

test "whichever parts of the record are damaged, each of the others counts just as it did" {
  set_time_limit(120s)
  var rng = random.new(each(1, 2))
  tab = open_tab("/")
  for _ in 0..25 {
    var wins = List<Text>(), earned = List.filled(2 * terms.all.size, 0)
    for _ in 0..rng.below(8) {
      (row, skill) = (rng.below(earned.size), Skill.all[rng.below(3)])
      damaged = ["", "", "", "", "term", "side", "skill"][rng.below(7)]
      win = [
        ("term", json.quote(terms.all[row / 2].title)),
        ("side", json.quote(Side.all[row % 2].name)),
        ("skill", json.quote(skill.name)),
      ]
      wins.push(write_object(edit rng, win, damaged))
      if damaged == "" { earned[row] = max(earned[row], skill.stars) }
      if rng.chance(0.2) { wins.push(junk[rng.below(junk.size)]) }
    }

    damaged = ["", "wins", "term", "seat", "skill"][rng.below(5)]
    record = [
      ("wins", "[{wins.join(",")}]"),
      ("term", json.quote("Permission Slips")),
      ("seat", json.quote("both")),
      ("skill", json.quote("sleepy")),
    ]
    tab.store(:local, progress_key, write_object(edit rng, record, damaged))
    tab.reload()
    expect tab.texts(css(".notebook h2, [aria-pressed=true]")) + [tab.value("Opponent")] == [
      if damaged == "seat" { "Teacher" } else { "Both" },
      if damaged == "term" { "The First Week" } else { "Permission Slips" },
      if damaged == "skill" { "sharp" } else { "sleepy" },
    ]
    var expected = List<Text>()
    for row, count in earned {
      side = wording.side_name(Side.all[row % 2])
      if count > 0 and damaged != "wins" {
        expected.push("{terms.all[row / 2].title}, {side}: {count}")
      }
    }

    expect stars(tab) == expected
  }
}

test "a choice whose name is damaged costs no star, even if that's now another's name" {
  tab = open_blank_tab()
  name = each("seat", "wins", "x")
  tab.store(
    :local,
    progress_key,
    saved_two_stars.replace(`"seat":"teacher","skill"`, "\"seat\":\"teacher\",\"{name}\""),
  )
  tab.visit("/")
  expect stars(tab) == ["The First Week, Teacher: 2"]
}

test "a record that isn't a JSON object isn't guessed at, and the page opens as on a first visit" {
  tab = open_blank_tab()
  whole = saved_two_stars.replace(`"seat":"teacher"`, `"seat":"both"`)
  tab.store(:local, progress_key, each("", "null", "[{whole}]", whole[..100], whole + "x"))
  tab.visit("/")
  expect tab.attribute("Teacher", "aria-pressed") == "true" and stars(tab).is_empty()
}
