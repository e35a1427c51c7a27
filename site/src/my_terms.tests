import random
import test_tabs { BrowserTab, css, open_tab, role, wait }
import ./page_helpers {
  at_rest, cards, click_each, my_titles, open_editor, put_dates, save_as, settings,
}

with test_tabs

fn titles_on_a_later_visit() -> List<Text> {
  tab = open_tab("/")
  tab.click("Terms")
  my_titles(tab)
}

fn open_with_terms(titles: [Str]) -> BrowserTab {
  tab = open_tab("/")
  tab.click("Terms")
  for title in titles {
    tab.click("Draw a term")
    save_as(tab, title)
    wait(1s)
  }

  tab
}

test "saving says what's missing, until it's there" {
  tab = open_editor("Draw a term")
  tab.click("Rub out Biology (Wed 3)")
  expect tab.texts(role(:alert)).is_empty()
  save_as(tab, "   ")
  expect tab.texts(role(:alert)) == ["To be saved, it needs a title and a way through."]
  save_as(tab, "Mine")
  expect tab.texts(role(:alert)) == ["To be saved, it needs a way through."]
  tab.click("Undo")
  expect tab.texts(role(:alert)).is_empty()
  save_as(tab, "x".repeat(41))
  expect tab.texts(role(:alert)) == ["To be saved, it needs a title of at most 40 characters."]
  expect titles_on_a_later_visit().is_empty()
  save_as(tab, "  Mine ")
  expect my_titles(tab) == ["Mine"] and tab.is_focused(css(".my-terms .term"))
  tab.click("Edit Mine")
  expect tab.value("Title") == "Mine"
}

test "a term comes back as it was drawn, with the stops that no way passes" {
  tab = open_editor("Copy this term")
  click_each(tab, ["Rub out Zoo (Tue 2)", "Add a day"])
  for (figure, value) in [
    ("Rounds", 1), ("Dates to add", 3), ("Steps", 10), ("Steps for sale", 0),
  ] {
    tab.type(figure, "{value}")
  }

  wait(1s)

  // All that differs when it's opened again is that there's nothing to undo.
  drawn = at_rest(tab).map(part => part.replace("[Undo]", "[Undo, disabled]"))
  tab.click("Save")
  tab.reload()
  tab.click("Terms")
  expect tab.texts(css(".my-terms .term")) == ["The First Week 6 days, 1 round"]
  expect ["circle", ".date", "path"].map(part => tab.count(css(".my-terms .thumbnail {part}")))
    == [9, 4, 9]
  tab.click("Edit The First Week")
  wait(1s)
  expect at_rest(tab) == drawn
    and settings(tab) == "1 3 10 0"
    and cards(tab, "cut_off") == ["Museum"]
  expect tab.browser_messages().is_empty()
}

test "titles may repeat, and editing or deleting one term leaves the others" {
  tab = open_with_terms(["A", "A", "A"])
  tab.click(css(".my-terms li:nth-child(2) [aria-label='Edit A']"))
  save_as(tab, "B")
  expect my_titles(tab) == ["A", "B", "A"]
  first = css(".my-terms li:first-child [aria-label='Delete A']")
  click_each(tab, [first, "Keep it"])
  expect my_titles(tab) == ["A", "B", "A"]
  click_each(tab, [first, "Delete"])
  expect my_titles(tab) == ["B", "A"] and titles_on_a_later_visit() == ["B", "A"]
}

test "if the browser won't save, the editor says so and keeps the drawing" {
  tab = open_editor("Draw a term")
  put_dates(tab, "Math")
  tab.set_storage_full(true)
  save_as(tab, "Mine")
  expect tab.texts(role(:alert))
    == ["This browser wouldn't save the term. Your drawing is still here."]
  click_each(tab, ["Close", "Keep drawing"])
  expect cards(tab, "doomed") == ["Math"] and titles_on_a_later_visit().is_empty()
  tab.set_storage_full(false)
  tab.click("Save")
  expect my_titles(tab) == ["Mine"]
}

test "two tabs that are drawing at once keep both terms" {
  (tab, other) = (open_editor("Draw a term"), open_editor("Draw a term"))
  save_as(tab, "A")
  save_as(other, "B")
  for titles in [my_titles(tab), my_titles(other), titles_on_a_later_visit()] {
    expect titles.sorted() == ["A", "B"]
  }
}

test "an edit is kept, and loses nothing, if another tab has meanwhile changed or deleted the term" {
  (tab, other) = (open_with_terms(["A"]), open_with_terms([]))
  tab.click("Edit A")
  is_deleted = each(true, false)
  if is_deleted {
    click_each(other, ["Delete A", "Delete"])
  } else {
    other.click("Edit A")
    save_as(other, "Theirs")
  }

  save_as(tab, "Mine")
  expect titles_on_a_later_visit().join(" ") == (if is_deleted { "Mine" } else { "Theirs Mine" })
}

const changed_elsewhere = "Another tab changed that term, so it wasn't deleted."

test "a term that another tab changes while Delete asks is kept, until it's deleted again" {
  title = each("Tuesday", "Monday")
  (tab, other) = (open_with_terms(["Monday"]), open_with_terms([]))
  tab.click("Delete Monday")
  click_each(other, ["Edit Monday", "Add Zoo (Tue 2)"])
  save_as(other, title)
  tab.click("Delete")
  expect my_titles(tab) == [title] and tab.texts(role(:alert)) == [changed_elsewhere]
  for either in [other, tab] {
    expect my_titles(either) == [title] and either.count(css(".my-terms circle")) == 6
    either.reload()
    click_each(either, ["Terms", "Edit {title}"])
    expect cards(either, "stop").has("Zoo")
    click_each(either, ["Close", "Terms"])
  }

  click_each(tab, ["Delete {title}", "Delete"])
  expect my_titles(tab).is_empty() and titles_on_a_later_visit().is_empty()
}

test "Delete has no complaint if another tab has deleted the term, or changed only another" {
  (tab, other) = (open_with_terms(["Monday", "Friday"]), open_with_terms([]))
  tab.click("Delete Monday")
  if each(true, false) { click_each(other, ["Delete Monday", "Delete"]) }
  other.click("Edit Friday")
  save_as(other, "Good Friday")
  tab.click("Delete")
  expect tab.texts(role(:alert)).is_empty()
  expect my_titles(tab) == ["Good Friday"] and titles_on_a_later_visit() == ["Good Friday"]
}

// The model's terms. A version has the term's title, and then its figures.
data Listed { number: Int, version: List<Text> }

type Doing = looking | being_asked(Listed) | redrawing(Listed)

const fields: List<Text> = ["Title", "Rounds", "Dates to add", "Steps", "Steps for sale"]
const as_first_saved: List<Text> = ["1", "2", "1", "2", "1"]

test "however two tabs take turns, a term goes only if it's just as it was when Delete asked" {
  set_time_limit(120s)
  var rng = random.new(each(1..=4))
  tabs = [open_with_terms([]), open_with_terms([])]
  var model = List<Listed>(), doing = [Doing.looking, :looking], last_number = 0, kept_count = 0
  for _ in 0..100 {
    turn = rng.below(2)
    tab = tabs[turn]

    // People are slow to answer, which gives the other tab time.
    if doing[turn] is :being_asked(_) and rng.chance(0.7) { continue }
    match replace(edit doing[turn], :looking) {
      :looking => {
        if model.size < 2 {
          last_number += 1
          tab.click("Draw a term")
          save_as(tab, "1")
          model.push(Listed { number: last_number, version: as_first_saved })
        }

        place = rng.below(model.size)
        (verb, next) = if rng.chance(0.3) {
          ("Delete", Doing.being_asked(model[place]))
        } else {
          ("Edit", Doing.redrawing(model[place]))
        }

        tab.click(css(".my-terms li:nth-child({place + 1}) [aria-label^='{verb}']"))
        doing[turn] = next
      }
      :being_asked(asked) => {
        tab.click("Delete")
        model.retain(listed => listed != asked)
        is_kept = model.any(listed => listed.number == asked.number)
        expect tab.texts(role(:alert)).join("") == (if is_kept { changed_elsewhere } else { "" })
        if is_kept { kept_count += 1 }
      }
      :redrawing(opened) => {
        var saved = opened
        field = rng.below(fields.size)
        saved.version[field] = "{rng.between(1, 3)}"
        tab.type(fields[field], saved.version[field])
        tab.click("Save")
        if model.find(opened) is some(place) {
          model[place] = saved
        } else {
          last_number += 1
          model.push(Listed { ..saved, number: last_number })
        }
      }
    }

    wait(1s)
    for index, either in tabs {
      if doing[index] != :looking { continue }
      expect my_titles(either) == model.map(listed => listed.version[0])
    }
  }

  expect kept_count > 0
}

test "a term that's damaged or against the rules is left out, and costs no other" {
  tab = open_with_terms(["A", "B", "C"])
  key = tab.stored_keys(:local).filter(key => key.starts_with(shelf.key_prefix))[1]
  saved = tab.stored(:local, key) else panic("B was saved")
  tab.store(
    :local,
    key,
    each(
      "",
      saved[..60],
      saved.replace(`"rounds":2`, `"rounds":4`),
      saved.replace(`"days":5`, `"days":4`),
    ),
  )
  tab.reload()
  click_each(tab, ["Terms", "Draw a term"])
  save_as(tab, "D")
  expect my_titles(tab) == ["A", "C", "D"]
}
