// These are about reading the saved wins and choices when they're damaged.
import json
import random
import test_tabs { css, open_blank_tab, open_tab }
import ./game { Side }
import ./opponent { Skill }
import ./page_helpers { choose_term, date_math, pass_and_win, stars }
import ./storage_helpers { progress_key, saved_two_stars }
import ./terms
import ./wording

with test_tabs

test "a damaged side and a damaged win cost the other win nothing, even after the next save" {
  tab = open_tab("/")
  date_math(tab)
  pass_and_win(tab)
  saved = tab.stored(:local, progress_key) else panic("the win was saved")
  damaged = saved
    .replace(`"seat":"teacher"`, `"seat":"x"`)
    .replace(`}]`, `},{"term":"Permission Slips","side":"teacher","skill":"x"}]`)
  expect damaged.split_text(`"x"`).list().size == 3
  tab.store(:local, progress_key, damaged)
  for _ in 0..2 {
    tab.reload()
    expect stars(tab) == ["The First Week, Teacher: 2"]
    choose_term(tab, "Permission Slips")
  }
}

// Each of these is JSON, but not a term's title, a side, an opponent, a win or a list of wins.
const junk: List<Text> = [
  `"x"`,
  `""`,
  "7",
  "1e999",
  "null",
  "true",
  "[]",
  "[7]",
  `{}`,
  `"\ud800"`,
  `{"a":1,"a":2}`,
  "[".repeat(300) + "]".repeat(300),
]

// Writes an object with these names and JSON values. One may be left out, or replaced by junk.
fn write_object(edit rng: random.Rng, members: [(Str, Text)], damaged: Str) -> Text {
  var written = List<Text>()
  for (name, value) in members {
    if name != damaged {
      written.push("\"{name}\":{value}")
    } else if rng.chance(0.9) {
      written.push("\"{name}\":{junk[rng.below(junk.size)]}")
    }
  }

  "\{{written.join(",")}}"
}

test "whichever parts of the saved progress are damaged, each of the others counts just as it did" {
  set_time_limit(120s)
  var rng = random.new(each(1, 2))
  tab = open_tab("/")
  for _ in 0..25 {
    var wins = List<Text>(), earned = List.filled(2 * terms.all.size, 0)
    for _ in 0..rng.below(8) {
      (row, skill) = (rng.below(earned.size), Skill.all[rng.below(3)])
      damaged = ["", "", "", "", "term", "side", "skill"][rng.below(7)]
      win = [
        ("term", json.quote(terms.all[row / 2].title)),
        ("side", json.quote(Side.all[row % 2].name)),
        ("skill", json.quote(skill.name)),
      ]
      wins.push(write_object(edit rng, win, damaged))
      if damaged == "" { earned[row] = max(earned[row], skill.stars) }
      if rng.chance(0.2) { wins.push(junk[rng.below(junk.size)]) }
    }

    damaged = ["", "wins", "term", "seat", "skill"][rng.below(5)]
    members = [
      ("wins", "[{wins.join(",")}]"),
      ("term", json.quote("Permission Slips")),
      ("seat", json.quote("both")),
      ("skill", json.quote("sleepy")),
    ]
    tab.store(:local, progress_key, write_object(edit rng, members, damaged))
    tab.reload()
    expect tab.texts(css(".notebook h2, [aria-pressed=true]")) + [tab.value("Opponent")] == [
      if damaged == "seat" { "Teacher" } else { "Both" },
      if damaged == "term" { "The First Week" } else { "Permission Slips" },
      if damaged == "skill" { "sharp" } else { "sleepy" },
    ]
    var expected = List<Text>()
    for row, count in earned {
      side = wording.side_name(Side.all[row % 2])
      if count > 0 and damaged != "wins" {
        expected.push("{terms.all[row / 2].title}, {side}: {count}")
      }
    }

    expect stars(tab) == expected
  }
}

test "a choice whose name is damaged costs no star, even if that's now another's name" {
  tab = open_blank_tab()
  name = each("seat", "wins", "x")
  tab.store(
    :local,
    progress_key,
    saved_two_stars.replace(`"seat":"teacher","skill"`, "\"seat\":\"teacher\",\"{name}\""),
  )
  tab.visit("/")
  expect stars(tab) == ["The First Week, Teacher: 2"]
}

test "progress that isn't a JSON object isn't guessed at, and the page opens as on a first visit" {
  tab = open_blank_tab()
  whole = saved_two_stars.replace(`"seat":"teacher"`, `"seat":"both"`)
  tab.store(:local, progress_key, each("", "null", "[{whole}]", whole[..100], whole + "x"))
  tab.visit("/")
  expect tab.attribute("Teacher", "aria-pressed") == "true" and stars(tab).is_empty()
}

test "saved text that's damaged or names an unknown term gives the first term" {
  tab = open_tab("/")
  tab.store(:local, progress_key, each("nonsense", `{"term":"Gone"}`))
  tab.reload()
  expect tab.texts(css(".notebook h2")) == ["The First Week"]
}
