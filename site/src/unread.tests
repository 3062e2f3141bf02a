// What the page does with kept text that it can't read.
import test_tabs { BrowserTab, css, open_blank_tab, open_tab }

with test_tabs

const notice = "The piece that was kept in this browser couldn't be read."
const bad_length = `{"seconds":35,"pans":[]}`

fn open_on(key: Str, text: Str) -> BrowserTab {
  tab = open_blank_tab()
  tab.store(:local, key, text)
  tab.visit("/")
  tab
}

test "a kept piece that can't be read is offered as a file, until that's dismissed" {
  tab = open_on("piece", bad_length)
  expect tab.count(css(".track")) == 3 and tab.is_visible(notice)
  tab.click("Add a pan")
  tab.reload()
  expect tab.count(css(".track")) == 4 and tab.is_visible(notice)
  tab.click("Download its text")
  expect tab.downloads().map(file => file.text()) == [bad_length]

  tab.click("Dismiss for good")
  expect not tab.is_visible(notice)
  tab.reload()
  expect tab.count(css(".track")) == 4 and not tab.is_visible(notice)
}

test "a first visit offers nothing" { expect not open_tab("/").is_visible(notice) }
