// The screens that the page is tried on, and what's in sight on them.
import test_tabs { BrowserTab, open_blank_tab }
import ../rules/game { Game }
import ./saves { save_of }

// A touch screen gets larger text and fields than a window of the same size. In a test's title, a
// phone is always a touch screen, and a window always has a mouse.
pub data Screen { width: Int, height: Int, is_touch: Bool }

pub fn touch_screen(width: Int, height: Int) -> Screen { Screen { width, height, is_touch: true } }

pub fn mouse_window(width: Int, height: Int) -> Screen { Screen { width, height, is_touch: false } }

pub const phone = touch_screen(360, 640)
pub const narrow_window = mouse_window(360, 640)

// The narrowest screen for each number of columns, a phone on its side, and a short window.
pub const tight_screens: List<Screen> = [
  phone,
  touch_screen(760, 1024),
  touch_screen(1100, 820),
  touch_screen(640, 280),
  mouse_window(1100, 300),
]

fn open_blank_on(screen: Screen, browser: Str) -> BrowserTab {
  tab = open_blank_tab(browser: browser)

  // In the other order, the page is laid out for a mouse.
  tab.resize(screen.width, screen.height)
  if screen.is_touch { tab.add_touch_screen() }
  tab
}

pub fn open_on(screen: Screen, address: Str, browser: Str = "tab") -> BrowserTab {
  tab = open_blank_on(screen, browser)
  tab.visit(address)
  tab
}

pub fn open_game_on(screen: Screen, played: Game) -> BrowserTab {
  tab = open_blank_on(screen, "tab")
  tab.store(:local, "wolf", save_of(played))
  tab.visit("/")
  tab
}

// A stretch of the screen, in pixels from its top.
pub data Band { top: F64, bottom: F64 }

pub fn all_of(screen: Screen) -> Band { Band { top: 0.0, bottom: F64(screen.height) } }

// Whether all that a target matches is inside a band.
pub fn is_in_sight(tab: BrowserTab, target: Str, band: Band) -> Bool {
  boxes = tab.bounding_boxes(target)
  if boxes.is_empty() { panic("nothing matches {target}") }
  boxes.all(box => box.y >= band.top and box.y + box.height <= band.bottom)
}
