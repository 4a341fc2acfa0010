import test_tabs { BrowserTab }

// Types in a field that acts only once its entry is finished.
pub fn enter(tab: BrowserTab, field: Str, text: Str) {
  tab.type(field, text)
  tab.press("enter")
}
