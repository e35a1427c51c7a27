import test_tabs { BrowserTab, css, open_tab, wait }
import ./page_helpers {
  caption, cards, choose_term, click_each, finish_a_game, has_route, numbers, open_for_two, written,
}

with test_tabs

test "the argument plays by itself once the last move is made" {
  tab = finish_a_game()
  expect cards(tab, "standing") == ["Math", "Drama", "Band", "Physics"]
  expect caption(tab)[1]
    == "The class bought a step. It has 3 steps to rule out 4 dates, working backward from the end of term."
  wait(2500ms)
  expect caption(tab)[0] == "Step 1 of 3"
  expect cards(tab, "accused") == ["Physics"] and cards(tab, "struck").is_empty()
  wait(2600ms)
  expect cards(tab, "struck") == ["Physics"]
  wait(20s)
  expect caption(tab)
    == ["Surprise! The teacher wins", "The class is out of steps, and can't rule out Math."]
  expect cards(tab, "surprise") == ["Math"]
  expect numbers(tab) == ["Drama 3", "Band 2", "Physics 1"]
}

test "every date has its reason in the notebook" {
  tab = finish_a_game()
  tab.click("Skip to the verdict")
  expect tab.texts(css(".notebook :is(h3, li)")) == [
    "Not possible to begin with",
    "Zoo (Tue 2): No open way through the term passes it.",
    "Museum (Wed 3): No open way through the term passes it.",
    "Step 1",
    "Physics (Fri 5): No possible date comes after it.",
    "Step 2",
    "Band (Thu 4): The only possible date after it is Physics, and that's already out.",
    "Step 3",
    "Drama (Tue 2): The only possible dates after it are Band and Physics, and they're already out.",
    "Still a surprise",
    "Math (Mon 1): It would take 4 steps to rule out, and the class has 3.",
  ]
}

// Six steps are the most that the class can have in any of the listed terms.
fn finish_with_six_steps() -> BrowserTab {
  tab = open_tab("/")
  choose_term(tab, "Finals Fortnight")
  tab.type("Opponent", "sleepy")
  tab.click("Class")
  for move in ["Buy a step", "Buy a step", "Pass", "Pass"] {
    wait(2s)
    tab.click(move)
  }

  tab
}

test "the notebook gives a reason at each of six steps" {
  tab = finish_with_six_steps()
  tab.click("Skip to the verdict")
  expect tab.texts(css(".notebook :is(h3, li)")) == [
    "Step 1",
    "Camp (Wed 10): No possible date comes after it.",
    "Step 2",
    "Harbor (Tue 9): The only possible date after it is Camp, and that's already out.",
    "Step 3",
    "French (Mon 8): The only possible dates after it are Harbor and Camp, and they're already out.",
    "Step 4",
    "Art (Fri 5): The only possible dates after it are French, Harbor and Camp, and they're already out.",
    "Step 5",
    "Poetry (Thu 4): The only possible dates after it are Art, French, Harbor and Camp, and they're already out.",
    "Step 6",
    "Zoo (Tue 2): The only possible dates after it are Poetry, Art, French, Harbor and Camp, and they're already out.",
    "Pottery (Wed 3): The only possible dates after it are Poetry, Art, French, Harbor and Camp, and they're already out.",
    "Still a surprise",
    "Math (Mon 1): It would take 8 steps to rule out, and the class has 6.",
    "Drama (Tue 2): It would take 7 steps to rule out, and the class has 6.",
  ]
}

test "at each beat, the board, the caption and the notebook name the same dates" {
  tab = finish_with_six_steps()
  falling: List<List<Text>> = [
    ["Camp"],
    ["Harbor"],
    ["French"],
    ["Art"],
    ["Poetry"],
    ["Zoo", "Pottery"],
  ]
  var fallen = List<Text>()
  for done, names in falling {
    tab.click("Next")
    expect caption(tab) == [
      "Step {done + 1} of 6",
      "“After {names.join(" or ")}, no possible date is left. We'd know that morning, so it would be no surprise.”",
    ]
    expect cards(tab, "accused") == names and written(tab, ":not(.ruled-out)") == names
    expect cards(tab, "struck").sorted() == fallen.sorted() and written(tab, ".ruled-out") == fallen

    tab.click("Next")
    fallen += names
    expect caption(tab) == ["Step {done + 1} of 6", "That rules out {names.join(" and ")}."]
    expect cards(tab, "accused").is_empty() and written(tab, ":not(.ruled-out)").is_empty()
    expect cards(tab, "struck").sorted() == fallen.sorted() and written(tab, ".ruled-out") == fallen
  }

  tab.click("Next")
  expect numbers(tab)
    == ["Zoo 6", "Pottery 6", "Poetry 5", "Art 4", "French 3", "Harbor 2", "Camp 1"]
  expect cards(tab, "surprise") == ["Math", "Drama"]
  expect tab.attribute(css("[aria-label^='Art']"), "data-tip")
    == "Art (Fri 5) falls at step 4. The only possible dates after it are French, Harbor and Camp, and they're already out."
}

test "left to itself, the argument goes through all six steps and names each survivor" {
  tab = finish_with_six_steps()
  wait(2500ms)
  for step in 1..=6 {
    expect caption(tab)[0] == "Step {step} of 6"
    wait(2600ms + 1200ms)
  }

  expect caption(tab) == [
    "Surprise! The teacher wins",
    "The class is out of steps, and can't rule out Math or Drama.",
  ]
}

test "dates on different branches fall together, and the class wins if none is left" {
  tab = open_for_two()
  click_each(tab, ["Pass", "Buy a step", "Pass", "Pass", "Next", "Next", "Next"])
  expect cards(tab, "accused") == ["Museum", "Band"]
  expect has_route(tab, "Museum to Poetry", "traced") and has_route(tab, "Zoo to Museum", "open")
  tab.click("Next")
  expect caption(tab) == ["Step 2 of 3", "That rules out Museum and Band."]
  expect tab.count(css(".notebook li")) == 3
  tab.click("Skip to the verdict")
  expect caption(tab)[0] == "No surprise is possible The class wins"
  expect cards(tab, "surprise").is_empty() and cards(tab, "struck").size == 5
}

test "the argument can be paused, stepped back and played again" {
  tab = finish_a_game()
  tab.click("Pause")
  wait(1m)
  expect tab.is_disabled("Previous")
  click_each(tab, ["Skip to the verdict", "Previous", "Previous"])
  wait(1m)
  expect cards(tab, "accused") == ["Drama"]
  click_each(tab, ["Skip to the verdict", "Play the argument"])
  expect cards(tab, "struck").is_empty()
  wait(1m)
  expect tab.is_disabled("Next")
}

test "pointing at a reason traces what comes after its date" {
  tab = finish_a_game()
  tab.click("Skip to the verdict")
  tab.hover(css(".step-2 li"))
  expect tab.count(css(".route-traced")) == 1 and has_route(tab, "Band to Physics", "traced")
}

test "a reason's trace leaves out the later routes of other branches" {
  tab = finish_with_six_steps()
  tab.click("Skip to the verdict")
  tab.hover(css(".step-4 li"))
  expect has_route(tab, "Art to French", "traced") and has_route(tab, "Camp to Hills", "traced")
  expect has_route(tab, "Castle to Beach", "open") and has_route(tab, "Stars to Rowing", "open")
}

test "the board's numbers go past the class's steps" {
  tab = finish_with_six_steps()
  tab.click("Take back")
  expect numbers(tab)[..3] == ["Math 8", "Zoo 6", "Drama 7"]
  expect cards(tab, "safe") == ["Math", "Drama"]
}

test "a rehearsal is about the game as it stands, with the steps that have been bought" {
  tab = open_for_two()
  click_each(tab, ["Put a date on Math (Mon 1)", "Buy a step", "Rehearse", "Skip to the verdict"])
  expect caption(tab)
    == ["Rehearsal: Surprise!", "The class is out of steps, and can't rule out Math."]
}

test "the desk says Rehearsal at every moment of one, and never in the real argument" {
  tab = open_for_two()
  tab.click("Rehearse")
  always(() => caption(tab)[0].starts_with("Rehearsal: "), () => wait(20s))
  expect caption(tab)[0] == "Rehearsal: Surprise!"
  click_each(tab, ["Back to the game", "Pass", "Pass", "Pass", "Pass"])
  always(() => not tab.has_text(css(".desk"), "Rehearsal"), () => wait(20s))
  expect caption(tab)[0] == "Surprise! The teacher wins"
}

test "a rehearsal costs no turn, and leaving the argument halfway stops it" {
  tab = open_for_two()
  before = numbers(tab)
  tab.click("Rehearse")
  wait(3s)
  expect cards(tab, "accused") == ["Physics"] and tab.count(css(".target")) == 0
  tab.click("Back to the game")
  wait(1m)
  expect numbers(tab) == before and caption(tab)[0] == "Your move, Teacher"
}

test "the last move can be taken back while the argument plays" {
  tab = finish_a_game()
  wait(3s)
  tab.click("Take back")
  wait(1m)
  expect caption(tab)[0] == "Your move, Class"
  expect cards(tab, "safe") == ["Math", "Drama"]
}
