// What the page does with kept text that it can't read.
import test_tabs { css, open_blank_tab, open_tab }
import ./helpers { earlier_pieces, open_example, open_page }

with test_tabs

const notice = "The piece that was kept in this browser couldn't be read."
const bad_length = `{"seconds":35,"pans":[]}`

test "a kept piece that can't be read is offered as a file, until that's dismissed" {
  tab = open_page(kept: [("piece", bad_length)])
  expect tab.count(css(".track")) == 3 and tab.is_visible(notice)
  tab.click("Add a pan")
  tab.reload()
  expect tab.count(css(".track")) == 4 and tab.is_visible(notice)
  tab.click("Download its text")
  expect tab.downloads().map(file => file.text()) == [bad_length]

  tab.click("Dismiss for good")
  expect not tab.is_visible(notice)
  tab.reload()
  expect tab.count(css(".track")) == 4 and not tab.is_visible(notice)
}

test "a first visit offers nothing" { expect not open_tab("/").is_visible(notice) }

test "an offer that's dismissed before any edit stays away, in every tab" {
  tab = open_page(kept: [("piece", bad_length)])
  other = open_tab("/")
  expect other.is_visible(notice)
  tab.set_storage_full(each(false, true))
  tab.click("Dismiss for good")
  expect not tab.is_visible(notice) and not other.is_visible(notice)
  tab.reload()
  expect not tab.is_visible(notice) and tab.stored_keys(:local).all(key => key == "piece")
}

test "the offer outlasts an edit that finds the storage full" {
  tab = open_blank_tab()
  tab.store(:local, "piece", bad_length)
  tab.set_storage_full(true)
  tab.visit("/")
  tab.click("Add a pan")
  tab.reload()
  tab.click("Download its text")
  expect tab.downloads().map(file => file.text()) == [bad_length]
}

test "an open tab offers text that's spoiled under it, and dismissing that keeps its own work" {
  tab = open_tab("/")
  tab.click("Add a pan")
  open_example(tab, "One cold pan")
  tab.type("Kernels", "7")
  tab.store(:local, each("piece", "earlier"), bad_length.first_bytes(9))
  tab.click("Dismiss for good")
  expect tab.value("Kernels") == "7" and tab.is_enabled("Undo")
  tab.reload()
  expect tab.value("Kernels") == "7" and earlier_pieces(tab).size == 1
  expect tab.count(css(".unread")) == 0
}

test "a list of earlier pieces that can't be read is offered too" {
  tab = open_page(kept: [("earlier", "[")])
  tab.click("Add a pan")
  open_example(tab, "One cold pan")
  tab.reload()
  expect tab.is_visible("The list of earlier pieces couldn't be read.")
    and not tab.is_visible(notice)
  expect earlier_pieces(tab).size == 1
  tab.click("Download its text")
  expect tab.downloads().map(file => file.text()) == ["["]
}
