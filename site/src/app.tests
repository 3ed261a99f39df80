import test_tabs { css, open_tab }

with test_tabs

test "the page opens on the example, with its areas and its blocked strip marked" {
  tab = open_tab("/")
  expect tab.texts(css(".area-label text"))
    == ["Bovenland", "NAP −1.20 m", "Middenpolder", "NAP −1.85 m", "Lage Venen", "NAP −2.40 m"]
  expect tab.texts(css(".gap")) == ["2.5 m clear"]
}

test "the help opens and closes" {
  tab = open_tab("/")
  tab.click("How it works")
  expect tab.is_visible("Lay a culvert")
  tab.press("escape")
  expect not tab.is_visible("Lay a culvert")
}
