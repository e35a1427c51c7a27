// These are about choosing a new game, and the question "Start a new game?".
import test_tabs { BrowserTab, css, open_tab, role, wait }
import ./page_helpers {
  answers, at_rest, caption, carry_on_as, choose_term, click_each, is_asking, moves, open_for_two,
  play_a_round, play_mine, players, save_as,
}

with test_tabs

type Choice = side | opponent | same_term | other_term | quiz

fn choose(tab: BrowserTab, choice: Choice) {
  match choice {
    :side =>
      tab.click(if tab.attribute("Class", "aria-pressed") == "true" { "Both" } else { "Class" })
    :opponent => tab.type("Opponent", "ruthless")
    :same_term => choose_term(tab, "The First Week")
    :other_term => choose_term(tab, "Parallel Lives")
    :quiz => click_each(tab, ["Terms", "Pop quiz: make up a new calendar"])
  }
}

test "the down arrow on the Opponent menu asks first, and so does the same term" {
  opening = at_rest(open_tab("/", browser: "another"))
  tab = play_a_round()
  tab.press_in("Opponent", "down")
  expect is_asking(tab)
  tab.click("Keep playing")
  expect tab.value("Opponent") == "sharp" and moves(tab).size == 2
  choose_term(tab, "The First Week")
  expect is_asking(tab)
  tab.click("Start again")
  expect at_rest(tab) == opening
  tab.reload()
  expect at_rest(tab) == opening
  tab.type("Opponent", "ruthless")
  expect not is_asking(tab) and tab.value("Opponent") == "ruthless"
}

test "every choice asks, and declining leaves the page and what's saved as they were" {
  tab = play_a_round()
  before = at_rest(tab)
  choose(tab, Choice.all[each(0..Choice.all.size)])
  expect is_asking(tab)
  match each(0, 1, 2) {
    0 => tab.click("Keep playing")
    1 => tab.press("escape")
    else => tab.reload()
  }

  wait(5s)
  expect at_rest(tab) == before
  tab.reload()
  expect at_rest(tab) == before
}

test "agreeing does what the choice does when nothing is asked, and the old moves are gone" {
  choice = Choice.all[each(0..Choice.all.size)]
  (tab, unasked) = (play_a_round(), open_tab("/", browser: "another"))
  choose(unasked, choice)
  expect not is_asking(unasked)
  choose(tab, choice)
  tab.click("Start again")
  if choice == :quiz {
    expect caption(tab) == ["Drawing up a calendar…"] and moves(tab).is_empty()
    wait(1s)
    expect tab.texts(css(".notebook h2")) == ["Pop Quiz"]
  } else {
    expect at_rest(tab) == at_rest(unasked)
  }

  tab.reload()
  expect moves(tab).is_empty()
}

test "nothing is asked until a person's move stands, or once the game is over" {
  tab = open_tab("/")
  match each(0, 1, 2, 3) {
    0 => tab.click("Class")
    1 => tab.click("Watch")
    2 => click_each(tab, ["Pass", "Take back"])
    else => {
      click_each(tab, ["Both", "Pass", "Pass", "Pass", "Pass"])
      tab.reload()
    }
  }

  wait(3s)
  choose(tab, each(Choice.side, :other_term, :quiz))
  expect not is_asking(tab) and moves(tab).is_empty() and tab.is_disabled("Take back")
}

test "the page asks during a rehearsal and after a reload, and from the class's first move" {
  tab = open_tab("/")
  tab.click("Class")
  wait(2s)
  tab.click("Pass")
  wait(2s)
  if each(true, false) { tab.click("Rehearse") } else { tab.reload() }
  choose(tab, :side)
  expect is_asking(tab)
}

test "the page holds back its reply while it's asking" {
  tab = play_a_round()
  tab.click("Pass")
  choose(tab, each(Choice.side, :other_term))
  wait(1m)
  tab.click("Keep playing")
  expect moves(tab).size == 3
  wait(2s)
  expect caption(tab)[0] == "The class makes its case"
}

test "a stray Enter keeps the game, and the menu's tip doesn't use up an Escape" {
  tab = play_a_round()
  tab.hover("Opponent")
  tab.focus("Watch")
  tab.press("tab")
  wait(1s)
  tab.press("down")
  wait(1s)
  tab.press(each("enter", "escape"))
  expect not is_asking(tab) and moves(tab).size == 2
  expect tab.value("Opponent") == "sharp" and tab.is_focused("Opponent")
}

test "a double click on a term doesn't answer the question, and one on the answer makes no move" {
  set_time_limit(120s)
  tab = open_for_two()
  tab.click("Pass")
  tab.click("Terms")
  tab.double_click(css(".term:nth-child({each(2, 5)})"))
  expect is_asking(tab)
  wait(1s)
  tab.double_click("Keep playing")
  expect moves(tab).size == 1
}

test "only another side or opponent offers to carry on" {
  (tab, choice) = (play_a_round(), Choice.all[each(0..Choice.all.size)])
  choose(tab, choice)
  if choice is :side | :opponent {
    expect answers(tab) == ["Keep playing", "Carry on from here", "Start again"]
  } else {
    expect answers(tab) == ["Keep playing", "Start again"]
  }
}

test "a person's move is still asked about once the page has taken their side" {
  tab = open_tab("/")
  tab.click("Pass")
  carry_on_as(tab, each("Class", "Watch"))
  if each(true, false) { tab.reload() }
  choose(tab, Choice.all[each(0..Choice.all.size)])
  expect is_asking(tab)
}

test "nothing is asked about the page's own move, once a person has taken its side" {
  tab = open_tab("/")
  tab.click("Class")
  wait(2s)
  tab.click("Pass")
  carry_on_as(tab, "Both")
  tab.click("Take back")
  expect moves(tab).size == 1
  tab.click("Teacher")
  expect not is_asking(tab) and moves(tab).is_empty()
}

test "on a phone all three answers show whole, and the keyboard reaches each" {
  set_time_limit(120s)
  (tab, width) = (open_tab("/"), each(390, 320))
  tab.resize(width, 700)
  click_each(tab, ["Pass", "Both"])
  wait(1s)
  frame = tab.bounding_box(css("dialog"))
  expect 0.0 <= frame.x <= F64(width) - frame.width and 0.0 <= frame.y <= 700.0 - frame.height
  expect not tab.overflows_horizontally(css("dialog, dialog button"))
  for answer in ["Keep playing", "Carry on from here", "Start again"] {
    box = tab.bounding_box(answer)
    expect frame.x <= box.x <= frame.x + frame.width - box.width
    expect frame.y <= box.y <= frame.y + frame.height - box.height
    expect tab.is_focused(answer)
    tab.press("tab")
  }

  tab.press("escape")
  expect players(tab) == ["You", "Sharp computer"] and moves(tab) == ["The teacher passed."]
  choose_term(tab, "Permission Slips")
  expect answers(tab) == ["Keep playing", "Start again"]
  click_each(tab, ["Keep playing", "Both", "Start again"])
  expect at_rest(tab) == at_rest(open_phone_for_two(width)) and moves(tab).is_empty()
}

fn open_phone_for_two(width: Int) -> BrowserTab {
  tab = open_tab("/", browser: "another")
  tab.resize(width, 700)
  tab.click("Both")
  tab
}

test "while three answers are on offer, no key changes the game, and Back declines" {
  tab = play_a_round()
  before = at_rest(tab)
  tab.visit("/#elsewhere")
  tab.click("Both")
  for key in ["u", "h"] { tab.press(key) }

  expect is_asking(tab)
  tab.back()
  expect not is_asking(tab) and at_rest(tab) == before
}

test "a double click on a side doesn't answer the question, and one on Carry on makes no move" {
  set_time_limit(120s)
  tab = open_tab("/")
  tab.click("Pass")
  tab.double_click("Both")
  expect is_asking(tab)
  wait(1s)
  tab.double_click("Carry on from here")
  expect moves(tab).size == 1 and players(tab) == ["You", "You"]
}

test "a new opponent starts the same term again, and leaves you on your side" {
  tab = open_for_two()
  choose_term(tab, "Parallel Lives")
  tab.click("Class")
  wait(2s)
  expect tab.count(css(".moves li")) == 1
  tab.type("Opponent", "sleepy")
  expect tab.count(css(".moves li")) == 0 and tab.texts(css(".notebook h2")) == ["Parallel Lives"]
  expect players(tab) == ["Sleepy computer", "You"]
}

test "a new term has nothing to take back" {
  tab = open_for_two()
  tab.click("Put a date on Math (Mon 1)")
  choose_term(tab, "Parallel Lives")
  tab.click("Start again")
  expect tab.is_disabled("Take back") and tab.count(css(".moves li")) == 0
}

test "the question says what's lost, and what carrying on does if that's on offer" {
  tab = open_for_two()
  expect tab.is_disabled("Opponent")
  tab.click("Pass")
  choose_term(tab, "Permission Slips")
  expect tab.texts(css("dialog :is(h2, p)"))
    == ["Start a new game?", "The moves in this one will be lost."]
  click_each(tab, ["Keep playing", "Watch"])
  expect tab.texts(css("dialog :is(h2, p)")) == [
    "Start a new game?",
    "If you start again, the moves in this one will be lost. If you carry on, only the players change, and it earns no star.",
  ]
}

test "Back declines a pop quiz, and an address that isn't a link brings no complaint" {
  tab = open_for_two()
  tab.click("Pass")
  tab.visit("/#elsewhere")
  wait(1s)
  expect tab.count(role(:alert)) == 0
  choose(tab, :quiz)
  expect is_asking(tab)
  tab.back()
  always(() => not is_asking(tab) and caption(tab)[0] == "Your move, Class", () => wait(5s))
  expect tab.texts(css(".notebook h2")) == ["The First Week"]
    and moves(tab) == ["The teacher passed."]
}

test "after a term that's just been saved is chosen, the question leaves the focus on Terms" {
  tab = play_a_round()
  click_each(tab, ["Terms", "Draw a term"])
  save_as(tab, "Mine")
  play_mine(tab, "Mine")
  tab.click(each("Keep playing", "Start again"))
  expect tab.is_focused("Terms")
}
