import test_tabs { open_tab }
import ./helpers { count_dots, text_of }

with test_tabs

test "the page opens on a piece with three pans, and a dot for each pop" {
  tab = open_tab("/")
  expect text_of(tab, ".track h2") == "Pan A | Pan B | Pan C"
  expect text_of(tab, "#pan-c .summary").ends_with("all pop")
  expect count_dots(tab, "#pan-c .pops") == 110
}
