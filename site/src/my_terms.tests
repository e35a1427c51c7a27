import random
import test_tabs { BrowserTab, css, open_tab, role, wait }
import ./page_helpers {
  at_rest, cards, click_each, my_titles, open_editor, put_dates, save_as, settings,
}

with test_tabs

fn titles_on_a_later_visit() -> List<Text> {
  tab = open_tab("/")
  tab.click("Terms")
  my_titles(tab)
}

fn open_with_terms(titles: [Str]) -> BrowserTab {
  tab = open_tab("/")
  tab.click("Terms")
  for title in titles {
    tab.click("Draw a term")
    save_as(tab, title)
    wait(1s)
  }

  tab
}

test "saving says what's missing, until it's there" {
  tab = open_editor("Draw a term")
  tab.click("Rub out Biology (Wed 3)")
  expect tab.texts(role(:alert)).is_empty()
  save_as(tab, "   ")
  expect tab.texts(role(:alert)) == ["To be saved, it needs a title and a way through."]
  save_as(tab, "Mine")
  expect tab.texts(role(:alert)) == ["To be saved, it needs a way through."]
  tab.click("Undo")
  expect tab.texts(role(:alert)).is_empty()
  save_as(tab, "x".repeat(41))
  expect tab.texts(role(:alert)) == ["To be saved, it needs a title of at most 40 characters."]
  expect titles_on_a_later_visit().is_empty()
  save_as(tab, "  Mine ")
  expect my_titles(tab) == ["Mine"] and tab.is_focused(css(".my-terms .term"))
  tab.click("Edit Mine")
  expect tab.value("Title") == "Mine"
}

test "a term comes back as it was drawn, with the stops that no way passes" {
  tab = open_editor("Copy this term")
  click_each(tab, ["Rub out Zoo (Tue 2)", "Add a day"])
  for (figure, value) in [
    ("Rounds", 1), ("Dates to add", 3), ("Steps", 10), ("Steps for sale", 0),
  ] {
    tab.type(figure, "{value}")
  }

  wait(1s)

  // All that differs when it's opened again is that there's nothing to undo.
  drawn = at_rest(tab).map(part => part.replace("[Undo]", "[Undo, disabled]"))
  tab.click("Save")
  tab.reload()
  tab.click("Terms")
  expect tab.texts(css(".my-terms .term")) == ["The First Week 6 days, 1 round"]
  expect ["circle", ".date", "path"].map(part => tab.count(css(".my-terms .thumbnail {part}")))
    == [9, 4, 9]
  tab.click("Edit The First Week")
  wait(1s)
  expect at_rest(tab) == drawn
    and settings(tab) == "1 3 10 0"
    and cards(tab, "cut_off") == ["Museum"]
  expect tab.browser_messages().is_empty()
}

test "titles may repeat, and editing or deleting one term leaves the others" {
  tab = open_with_terms(["A", "A", "A"])
  tab.click(css(".my-terms li:nth-child(2) [aria-label='Edit A']"))
  save_as(tab, "B")
  expect my_titles(tab) == ["A", "B", "A"]
  first = css(".my-terms li:first-child [aria-label='Delete A']")
  click_each(tab, [first, "Keep it"])
  expect my_titles(tab) == ["A", "B", "A"]
  click_each(tab, [first, "Delete"])
  expect my_titles(tab) == ["B", "A"] and titles_on_a_later_visit() == ["B", "A"]
}

test "if the browser won't save, the editor says so and keeps the drawing" {
  tab = open_editor("Draw a term")
  put_dates(tab, "Math")
  tab.set_storage_full(true)
  save_as(tab, "Mine")
  expect tab.texts(role(:alert))
    == ["This browser wouldn't save the term. Your drawing is still here."]
  click_each(tab, ["Close", "Keep drawing"])
  expect cards(tab, "doomed") == ["Math"] and titles_on_a_later_visit().is_empty()
  tab.set_storage_full(false)
  tab.click("Save")
  expect my_titles(tab) == ["Mine"]
}

test "two tabs that are drawing at once keep both terms" {
  (tab, other) = (open_editor("Draw a term"), open_editor("Draw a term"))
  save_as(tab, "A")
  save_as(other, "B")
  for titles in [my_titles(tab), my_titles(other), titles_on_a_later_visit()] {
    expect titles.sorted() == ["A", "B"]
  }
}

test "an edit is kept, and loses nothing, if another tab has meanwhile changed or deleted the term" {
  (tab, other) = (open_with_terms(["A"]), open_with_terms([]))
  tab.click("Edit A")
  is_deleted = each(true, false)
  if is_deleted {
    click_each(other, ["Delete A", "Delete"])
  } else {
    other.click("Edit A")
    save_as(other, "Theirs")
  }

  save_as(tab, "Mine")
  expect titles_on_a_later_visit().join(" ") == (if is_deleted { "Mine" } else { "Theirs Mine" })
}

const changed_elsewhere = "Another tab changed that term, so it wasn't deleted."

test "a term that another tab changes while Delete asks is kept, until it's deleted again" {
  title = each("Tuesday", "Monday")
  (tab, other) = (open_with_terms(["Monday"]), open_with_terms([]))
  tab.click("Delete Monday")
  click_each(other, ["Edit Monday", "Add Zoo (Tue 2)"])
  save_as(other, title)
  tab.click("Delete")
  expect my_titles(tab) == [title] and tab.texts(role(:alert)) == [changed_elsewhere]
  for either in [other, tab] {
    expect my_titles(either) == [title] and either.count(css(".my-terms circle")) == 6
    either.reload()
    click_each(either, ["Terms", "Edit {title}"])
    expect cards(either, "stop").has("Zoo")
    click_each(either, ["Close", "Terms"])
  }

  click_each(tab, ["Delete {title}", "Delete"])
  expect my_titles(tab).is_empty() and titles_on_a_later_visit().is_empty()
}

test "the news that a term was kept comes into sight from far down the list, and goes with the term" {
  set_time_limit(120s)
  (tab, other) = (open_with_terms(["A", "B", "C", "D", "E"]), open_with_terms([]))
  tab.resize(390, 700)
  tab.click("Delete E")
  other.click("Edit E")
  save_as(other, "F")
  tab.click("Delete")
  wait(1s)
  (news, dialog) = (tab.bounding_box(role(:alert)), tab.bounding_box(css(".timetable")))
  expect dialog.y <= news.y and news.y + news.height <= dialog.y + dialog.height
  click_each(tab, ["Delete F", "Delete"])
  expect tab.texts(role(:alert)).is_empty() and my_titles(tab) == ["A", "B", "C", "D"]
}

test "Delete has no complaint if another tab has deleted the term, or changed only another" {
  (tab, other) = (open_with_terms(["Monday", "Friday"]), open_with_terms([]))
  tab.click("Delete Monday")
  if each(true, false) { click_each(other, ["Delete Monday", "Delete"]) }
  other.click("Edit Friday")
  save_as(other, "Good Friday")
  tab.click("Delete")
  expect tab.texts(role(:alert)).is_empty()
  expect my_titles(tab) == ["Good Friday"] and titles_on_a_later_visit() == ["Good Friday"]
}

const fields: List<Text> = ["Title", "Rounds", "Dates to add", "Steps", "Steps for sale"]

// This is a term in the model. Its version is what's in each of those fields.
data Listed { number: Int, version: List<Text> }

fn press_on_term(tab: BrowserTab, place: Int, verb: Str) {
  tab.click(css(".my-terms li:nth-child({place + 1}) [aria-label^='{verb}']"))
}

test "whatever another tab does meanwhile, a term goes only if it's as it was when Delete asked" {
  set_time_limit(120s)
  var rng = random.new(each(1, 2)), model = List<Listed>(), kept_count = 0
  (tab, other) = (open_with_terms([]), open_with_terms([]))
  for number in 1..=12 {
    tab.click("Draw a term")
    save_as(tab, "1")
    wait(1s)
    model.push(Listed { number, version: ["1", "2", "1", "2", "1"] })
    asked_place = rng.below(model.size)
    asked = model[asked_place]
    press_on_term(tab, asked_place, "Delete")
    for _ in 0..rng.below(4) {
      if model.is_empty() { break }
      place = rng.below(model.size)
      if rng.chance(0.2) {
        press_on_term(other, place, "Delete")
        other.click("Delete")
        _ = model.remove(place)
      } else {
        // With so few values, some edits change nothing, or undo the one before.
        (field, value) = (rng.below(fields.size), "{rng.between(1, 3)}")
        press_on_term(other, place, "Edit")
        other.type(fields[field], value)
        other.click("Save")
        model[place].version[field] = value
      }
    }

    tab.click("Delete")
    model.retain(listed => listed != asked)
    is_kept = model.any(listed => listed.number == asked.number)
    if is_kept { kept_count += 1 }
    expect tab.texts(role(:alert)).join("") == (if is_kept { changed_elsewhere } else { "" })
    for either in [tab, other] {
      expect my_titles(either) == model.map(listed => listed.version[0])
    }
  }

  expect 0 < kept_count < 12
}

test "a term that's damaged or against the rules is left out, and costs no other" {
  tab = open_with_terms(["A", "B", "C"])
  key = tab.stored_keys(:local).filter(key => key.starts_with(shelf.key_prefix))[1]
  saved = tab.stored(:local, key) else panic("B was saved")
  tab.store(
    :local,
    key,
    each(
      "",
      saved[..60],
      saved.replace(`"rounds":2`, `"rounds":4`),
      saved.replace(`"days":5`, `"days":4`),
    ),
  )
  tab.reload()
  click_each(tab, ["Terms", "Draw a term"])
  save_as(tab, "D")
  expect my_titles(tab) == ["A", "C", "D"]
}

test "the note that a link is copied goes once another tab has changed its term" {
  (tab, other) = (open_with_terms(["Monday"]), open_with_terms([]))
  tab.click("Copy link to Monday")
  expect tab.is_visible("The link is copied.")
  other.click("Edit Monday")
  save_as(other, "Tuesday")
  expect my_titles(tab) == ["Tuesday"] and not tab.is_visible("The link is copied.")
}
