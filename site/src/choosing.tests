// Which pan and batch the side panel shows.
import test_tabs { open_tab }
import ./helpers { panel }

with test_tabs

test "the chosen batch lasts through a click in its own pan, but not a visit to another" {
  tab = open_tab("/")
  tab.click("Ruby")
  tab.click("Pan A flame")
  expect panel(tab) == "Pan A: Gold | Ruby, showing Ruby"
  tab.click("Set up Pan B")
  tab.click("Set up Pan A")
  expect panel(tab) == "Pan A: Gold | Ruby, showing Gold"
}

test "the first batch or pan stands in for a chosen one that has gone, until that comes back" {
  tab = open_tab("/")
  tab.click("Set up Pan C")
  tab.click("Pour a batch")
  expect panel(tab) == "Pan C: Jade | Blue, showing Blue"
  tab.click("Undo")
  expect panel(tab) == "Pan C: Jade, showing Jade"
  tab.click("Redo")
  expect panel(tab) == "Pan C: Jade | Blue, showing Blue"
  tab.click("Remove Pan C")
  expect panel(tab) == "Pan A: Gold | Ruby, showing Gold"
  tab.click("Undo")
  expect panel(tab) == "Pan C: Jade | Blue, showing Blue"
}

test "choosing a batch in a pan that only stands in doesn't choose that pan" {
  tab = open_tab("/")
  tab.click("Set up Pan C")
  tab.click("Remove Pan C")
  tab.click("Ruby")
  expect panel(tab) == "Pan A: Gold | Ruby, showing Ruby"
  tab.click("Undo")
  expect panel(tab) == "Pan C: Jade, showing Jade"
  tab.click("Set up Pan A")
  expect panel(tab) == "Pan A: Gold | Ruby, showing Ruby"
}
