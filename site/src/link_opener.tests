import test_tabs { BrowserTab, css, open_tab, role, wait }
import ./copier { Copier }
import ./draft { Draft }
import ./helpers { at }
import ./page_helpers {
  at_rest, cards, click_each, has_route, is_asking, moves, my_titles, numbers, open_editor,
  play_a_round, players, save_as, send, send_the_week_without_zoo, settings, without_site,
}
import ./sketch
import ./terms { Term }

with test_tabs

fn paste_link(tab: BrowserTab, address: Str) {
  tab.visit(address)
  wait(100ms)
}

fn all_that_is_stored(tab: BrowserTab) -> List<Text?> {
  tab.stored_keys(:local).map(key => tab.stored(:local, key))
}

test "a link brings another browser the whole term, which can be copied but isn't kept" {
  tab = open_tab(send_the_week_without_zoo(), browser: "pupil")
  expect cards(tab, "cut_off") == ["Museum"] and cards(tab, "unused") == ["Poetry"]
  expect has_route(tab, "Museum to Poetry", "unused")
    and has_route(tab, "Poetry to Physics", "unused")
  tab.click("Class")
  expect tab.texts(css(".count"))[1] == "The class has 2 steps"
  click_each(tab, ["Both", "Fork through Zoo (Tue 2)"])
  expect numbers(tab).has("Museum 2")
  tab.click("Terms")
  expect my_titles(tab).is_empty()
  tab.click("Copy this term")
  expect cards(tab, "cut_off") == ["Museum"] and settings(tab) == "2 1 2 1"
}

// Links in this form have been handed out, so it has to go on opening.
const the_classic = "/#term=eyJ0aXRsZSI6IlRoZSBDbGFzc2ljIiwibW9yYWwiOiIiLCJza2V0Y2giOiIiLCJkcmF3aW5nIjp7ImRheXMiOjUsInNwb3RzIjoiQURJQUFBQXlBQUFBTWdBQUFESUFBQUF3QUFBQUFBQUFBQUFBQUFBQUFBQUFBQUFBQUFBQUFBPT0ifSwicm91bmRzIjowLCJkYXRlcyI6MSwic3RlcHMiOjQsInN0ZXBzX2Zvcl9zYWxlIjoxfQ"

test "a link with no rounds starts its argument from the top, even over a finished game" {
  for _ in 0..2 {
    tab = open_tab(the_classic)
    expect tab.is_visible("The class makes its case") and tab.is_visible("The Classic")
    tab.click("Skip to the verdict")
    expect cards(tab, "surprise") == ["Math"]
  }
}

test "a link keeps the visitor's side and opponent" {
  address = send_the_week_without_zoo()
  tab = open_tab("/", browser: "pupil")
  tab.type("Opponent", "sleepy")
  tab.click("Class")
  paste_link(tab, address)
  expect players(tab) == ["Sleepy computer", "You"]
  expect cards(tab, "cut_off") == ["Museum"]
}

test "a link asks as any choice does, and once it's answered a reload neither asks nor restarts" {
  address = send_the_week_without_zoo()
  var tab = play_a_round()
  before = at_rest(tab)
  is_in_new_tab = each(true, false)
  if is_in_new_tab { tab = open_tab(address) } else { paste_link(tab, address) }
  if each(true, false) { tab.reload() }
  expect is_asking(tab)
  tab.click("Keep playing")
  expect at_rest(tab) == before and moves(tab).size == 2
  tab.reload()
  expect not is_asking(tab) and at_rest(tab) == before
  if is_in_new_tab { tab = open_tab(address) } else { paste_link(tab, address) }
  click_each(tab, ["Start again", "Pass"])
  tab.reload()
  expect not is_asking(tab) and moves(tab) == ["The teacher passed."]
  expect cards(tab, "cut_off") == ["Museum"]
}

test "a link that arrives while carrying on is offered asks instead, with its two answers" {
  address = send_the_week_without_zoo()
  tab = play_a_round()
  tab.click("Both")
  paste_link(tab, address)
  expect tab.texts(css("dialog button")) == ["Keep playing", "Start again"]
  tab.click("Start again")
  expect players(tab) == ["You", "Sharp computer"] and not is_asking(tab)
}

test "a link that's cut off or breaks the rules says so, asks nothing and changes nothing" {
  set_time_limit(120s)
  address = send_the_week_without_zoo()
  week = Draft.copy_of(terms.all[0])
  var blocked = sketch.draw("ccccc")
  blocked.rub_out(at("c3"))
  unlawful = [
    Term { ..week.term(), rounds: 4 },
    Term { ..week.term(), steps: 0 },
    Draft { ..week, calendar: blocked }.term(),
    Draft { ..week, calendar: sketch.draw("cTTcC cEeEC cTaEC") }.term(),
    terms.all[1],
  ]
  tab = play_a_round()
  (before, stored) = (at_rest(tab), all_that_is_stored(tab))
  for bad in [Text(address[..address.size / 2])]
      + unlawful.map(term => "/#{link.fragment_for(term)}") {
    paste_link(tab, bad)
    for either in [tab, open_tab(bad)] {
      expect either.has_text(role(:alert), "This link can't be opened.") and not is_asking(either)
      either.click("Dismiss")
      expect at_rest(either) == before and all_that_is_stored(either) == stored
    }
  }
}

test "a title comes through a link letter for letter" {
  title = `Año 9 & <b>"#1"</b> 100%?`
  tab = open_tab(send(open_editor("Draw a term"), title), browser: "pupil")
  expect tab.texts(css(".notebook h2")) == [title]
}

test "a link that's opened over a drawing asks before leaving it" {
  address = send_the_week_without_zoo()
  tab = open_editor("Draw a term")
  tab.type("Title", "Mine")
  paste_link(tab, address)
  tab.click("Keep drawing")
  expect tab.value("Title") == "Mine" and tab.address() == "/"
  paste_link(tab, address)
  tab.click("Leave")
  expect cards(tab, "cut_off") == ["Museum"] and tab.is_visible("Hint")
}

data RefusingCopier {}

RefusingCopier is Copier {
  fn write(self, text: Str) -> Copier.write { :refused }
}

test "a link that can't be copied is shown" with Copier = RefusingCopier {} {
  tab = open_editor("Draw a term")
  save_as(tab, "Mine")
  tab.click("Copy link to Mine")
  shown = tab.value("It couldn't be copied, so here it is:")
  expect open_tab(without_site(shown), browser: "pupil").texts(css(".notebook h2")) == ["Mine"]
}

test "once a link has closed the editor or a dialog, its question leaves the focus on their button" {
  set_time_limit(120s)
  tab = play_a_round()
  labels = each(
    ["Terms", "Draw a term", "Add a day"][..],
    ["Terms", "Draw a term"][..],
    ["Terms"][..],
    ["How to play"][..],
  )
  click_each(tab, labels)
  paste_link(tab, the_classic)
  if labels.has("Add a day") { tab.click("Leave") }
  wait(1s)
  tab.click(each("Keep playing", "Start again"))
  expect tab.is_focused(labels[0])
}
