// What players' browsers already hold. It's spelled out apart from the code, so that a change to a
// key or a form fails a test.
import test_tabs { BrowserTab, open_blank_tab }

pub const progress_key = "exam-nobody-expects"
pub const game_key = "exam-nobody-expects-game"

pub const saved_two_stars = `{"wins":[{"term":"The First Week","side":"teacher","skill":"sharp"}],"term":"The First Week","seat":"teacher","skill":"sharp"}`

pub const saved_first_week = `{"setup":{"term":{"title":"The First Week","moral":"A date that the class can't go round is worth two that it can.","sketch":"cTTcC cEeEC cEaEC","rounds":2,"dates":1,"steps":2,"steps_for_sale":1},"seat":"teacher","skill":"sharp"},"moves":[{"add_date":{"day":0,"lane":1}},"pass"]}`

pub const saved_quiz = `{"setup":{"term":{"title":"Pop Quiz","moral":"Nobody has seen this calendar before.","sketch":"cTTtTtTC cceaaaeC cccccccc","rounds":3,"dates":1,"steps":2,"steps_for_sale":1},"seat":"teacher","skill":"sharp"},"moves":["pass","pass"]}`

// Opens the page for a player who has two stars, and who left this game.
pub fn open_with_saved(game: Str?) -> BrowserTab {
  tab = open_blank_tab()
  tab.store(:local, progress_key, saved_two_stars)
  tab.store(:local, game_key, game)
  tab.visit("/")
  tab
}
