// What the page tests share.
import test_tabs { BrowserTab, css }

pub fn text_of(tab: BrowserTab, selector: Str) -> Text { tab.texts(css(selector)).join(" | ") }

pub fn path_of(tab: BrowserTab, selector: Str) -> Text {
  tab.attribute(css(selector), "d") else panic("{selector} isn't a path")
}

pub fn count_dots(tab: BrowserTab, selector: Str) -> Int {
  path_of(tab, selector).bytes.count(byte => byte == 'M')
}
