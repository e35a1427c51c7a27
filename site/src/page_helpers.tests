import test_tabs { BrowserTab, css, open_tab, wait }

// Reads the names on the cards that have this look, such as "safe".
pub fn cards(tab: BrowserTab, look: Str) -> List<Text> { tab.texts(css(".is-{look} .name")) }

// Reads each date that has a number, as in "Zoo 4".
pub fn numbers(tab: BrowserTab) -> List<Text> {
  names = tab.texts(css(".stop-card:has(.step-number) .name"))
  steps = tab.texts(css(".step-number"))
  List.filled_by(names.size, i => "{names[i]} {steps[i]}")
}

// Reads the names of the dates in those of the notebook's lists that match, such as ".ruled-out".
pub fn written(tab: BrowserTab, lists: Str) -> List<Text> {
  tab.texts(css(".notebook ul{lists} b")).map(heading => Text(heading.cut(' ').0))
}

pub fn has_route(tab: BrowserTab, name: Str, look: Str) -> Bool {
  tab.count(css(".route-{look}[data-route='{name}']")) == 1
}

pub fn caption(tab: BrowserTab) -> List<Text> { tab.texts(css(".caption > *")) }

pub fn moves(tab: BrowserTab) -> List<Text> { tab.texts(css(".moves b")) }

// This is all that the page shows when no move is being previewed.
pub fn at_rest(tab: BrowserTab) -> List<Text> {
  tab.click(css("h1"))
  counts = [".route-closed", ".route", ".is-safe", ".target"].map(part => tab.count(css(part)))
  [tab.screen()] + tab.texts(css(".board")) + counts.map(count => "{count}")
}

pub fn open_for_two() -> BrowserTab {
  tab = open_tab("/")
  tab.click("Both")
  tab
}

pub fn choose_term(tab: BrowserTab, title: Str) {
  tab.click("Terms")
  tab.click(css(".term", showing: title))
}

pub fn click_each(tab: BrowserTab, labels: [Str]) {
  for label in labels { tab.click(label) }
}

// `start` is "Draw a term" or "Copy this term".
pub fn open_editor(start: Str) -> BrowserTab {
  tab = open_tab("/")
  click_each(tab, ["Terms", start])
  tab
}

pub fn put_dates(tab: BrowserTab, names: Str) {
  tab.click("Dates")
  for name in names.words() { tab.click(css("[aria-label^='Put a date on {name}']")) }
}

// Reads the editor's rounds, dates to add, steps and steps for sale.
pub fn settings(tab: BrowserTab) -> Text {
  ["Rounds", "Dates to add", "Steps", "Steps for sale"].map(label => tab.value(label)).join(" ")
}

pub fn save_as(tab: BrowserTab, title: Str) {
  tab.type("Title", title)
  tab.click("Save")
}

// Opens five classroom days in Both. Each has a date, and the class has 4 steps and 1 for sale.
pub fn open_straight_week() -> BrowserTab {
  tab = open_editor("Draw a term")
  put_dates(tab, "Math History Biology Poetry Physics")
  tab.type("Dates to add", "0")
  tab.type("Steps", "4")
  expect settings(tab) == "2 0 4 1"
  save_as(tab, "Straight")
  play_mine(tab, "Straight")
  tab.click("Both")
  tab
}

// These two need Terms to be open.
pub fn my_titles(tab: BrowserTab) -> List<Text> { tab.texts(css(".my-terms .term b")) }

pub fn play_mine(tab: BrowserTab, title: Str) { tab.click(css(".my-terms .term b", text: title)) }

// Opens The First Week, where the teacher puts a date on Poetry and the page replies.
pub fn play_a_round() -> BrowserTab {
  tab = open_tab("/")
  tab.click("Put a date on Poetry (Thu 4)")
  wait(2s)
  tab
}

pub fn is_asking(tab: BrowserTab) -> Bool { tab.is_visible("Start a new game?") }

// Opens Terms to read every star that's been earned, as in "The First Week, Teacher: 2".
pub fn stars(tab: BrowserTab) -> List<Text> {
  tab.click("Terms")
  var found = List<Text>(), total = 0
  for index, title in tab.texts(css(".terms .term b")) {
    for row, side in ["Teacher", "Class"] {
      count =
        tab.count(css(".terms > :nth-child({index + 1}) .record:nth-of-type({row + 1}) .earned"))
      if count > 0 { found.push("{title}, {side}: {count}") }
      total += count
    }
  }

  // There are none anywhere else, such as in My terms.
  expect tab.count(css(".earned")) == total
  tab.click("Close")
  found
}

// In The First Week, these two in turn beat any opponent.
pub fn date_math(tab: BrowserTab) {
  tab.click("Put a date on Math (Mon 1)")
  wait(2s)
}

pub fn pass_and_win(tab: BrowserTab) {
  tab.click("Pass")
  wait(2s)
  tab.click("Skip to the verdict")
  expect tab.texts(css(".result")) == ["You win"]
}

// Saves five dates in a row, with no rounds and five steps, and leaves Terms open.
pub fn save_the_classic() -> BrowserTab {
  tab = open_editor("Draw a term")
  put_dates(tab, "Math History Biology Poetry Physics")
  tab.type("Rounds", "0")
  tab.type("Steps", "5")
  save_as(tab, "The Classic")
  tab
}

// Plays each move that Hint gives, and skips to the verdict.
pub fn follow_hints(tab: BrowserTab) {
  wait(2s)
  while tab.is_visible("Hint") {
    tab.click("Hint")
    wait(100ms)
    tab.click(css(".hinted"))
    wait(2s)
  }

  tab.click("Skip to the verdict")
}

pub fn players(tab: BrowserTab) -> List<Text> { tab.texts(css(".nameplate small")) }

// Reads the buttons of the question that's being asked.
pub fn answers(tab: BrowserTab) -> List<Text> { tab.texts(css("dialog button")) }

// A test's tab takes an address without its site.
pub fn without_site(address: Str) -> Text { "/{address.split('/').list()[3..].join("/")}" }

// Saves the term that's in the editor, and gives its link.
pub fn send(tab: BrowserTab, title: Str) -> Text {
  save_as(tab, title)
  tab.click("Copy link to {title}")
  expect tab.is_visible("The link is copied.")
  without_site(tab.copied() else panic("a link was copied"))
}

pub fn send_the_week_without_zoo() -> Text {
  tab = open_editor("Copy this term")
  tab.click("Rub out Zoo (Tue 2)")
  expect cards(tab, "cut_off") == ["Museum"] and cards(tab, "safe") == ["Drama"]
  send(tab, "The First Week")
}

pub fn carry_on_as(tab: BrowserTab, seat: Str) { click_each(tab, [seat, "Carry on from here"]) }

// This leaves Math, Drama, Band and Physics in a run, against three steps.
pub fn finish_a_game() -> BrowserTab {
  tab = open_for_two()
  click_each(tab, ["Put a date on Math (Mon 1)", "Close Math to Zoo", "Pass", "Buy a step"])
  tab
}

// Reads the scoreboard's supplies, round, longest run and steps.
pub fn figures(tab: BrowserTab) -> List<Text> { tab.texts(css(".supply, .round, .count")) }

// Draws a term that has only a title and no rounds, and plays it.
pub fn play_with_no_rounds(tab: BrowserTab, title: Str) {
  click_each(tab, ["Terms", "Draw a term"])
  tab.type("Rounds", "0")
  save_as(tab, title)
  play_mine(tab, title)
}
