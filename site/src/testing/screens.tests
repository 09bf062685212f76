// The screens that the page is tried on.
import test_tabs { BrowserTab, open_blank_tab }

// A touch screen gets larger text and fields than a window of the same size.
pub data Screen { width: Int, height: Int, is_touch: Bool = true }

pub const phone = Screen { width: 360, height: 640 }

// The narrowest screen for each number of columns, a phone on its side, and a short window.
pub const tight_screens: List<Screen> = [
  phone,
  Screen { width: 760, height: 1024 },
  Screen { width: 1100, height: 820 },
  Screen { width: 640, height: 280 },
  Screen { width: 1100, height: 300, is_touch: false },
]

pub fn open_on(screen: Screen, address: Str) -> BrowserTab {
  tab = open_blank_tab()

  // In the other order, the page is laid out for a mouse.
  tab.resize(screen.width, screen.height)
  if screen.is_touch { tab.add_touch_screen() }
  tab.visit(address)
  tab
}
