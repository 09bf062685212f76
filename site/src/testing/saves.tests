// Ways to open the page partway through a game, and to read back what it has saved.
import json
import test_tabs { BrowserTab, open_blank_tab }
import ../rules/game { Game }
import ../rules/invention { Invention }
import ../rules/link
import ../rules/progress { Progress }

pub fn open_save(save: Str, browser: Str = "tab") -> BrowserTab {
  tab = open_blank_tab(browser: browser)
  tab.store(:local, "wolf", save)
  tab.visit("/")
  tab
}

pub fn save_of(game: Game) -> Text { `{"current":` + json.encode(game) + "}" }

pub fn open_game(game: Game, browser: Str = "tab") -> BrowserTab {
  open_save(save_of(game), browser: browser)
}

// Gives a tab that shows one game, and has slept through another being put on the table.
pub fn sleep_through(shown: Game, newer: Game) -> BrowserTab {
  tab = open_game(shown)
  tab.store(:local, "wolf", save_of(newer), is_heard: false)
  tab
}

pub fn saved_game(tab: BrowserTab) -> Game? {
  json.try_decode<Progress>(try tab.stored(:local, "wolf"))?.current
}

pub fn link_to(made: Invention) -> Text { "/#wolf={link.code_of(made)}" }
