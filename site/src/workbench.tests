// The study that's kept in the browser.
import test_tabs { css }

import ./helpers { click_cell, open_stored, open_with, row_text }

with test_tabs

test "a study that was saved before there were measurements opens as it was" {
  stored = `{"title":"Old","matrix":{"features":[{"id":0,"name":"Length","values":["2-6"],`
    + `"ease":"easy"}],"groups":[{"id":0,"name":"Ants","note":"","row":{"traits":[[0,`
    + `[{"value":"2-6"},"not_applicable"]]]}}]},"specimen":{"traits":[[0,`
    + `[{"value":"2-6"},"not_applicable"]]]},"hidden":[]}`
  tab = open_stored(stored)
  expect tab.value("Title") == "Old" and row_text(tab, 0) == "2-6, n/a"
  tab.click("Identify")
  expect tab.texts(css(".chip")) == ["2-6 ×", "n/a ×"]
}

test "a study that was saved before there was a choice opens with Automatic" {
  stored = `{"title":"Old","matrix":{"features":[{"id":0,"name":"Tail","values":[],"ease":"easy"}],`
    + `"groups":[]},"specimen":{"traits":[]},"hidden":[]}`
  tab = open_stored(stored)
  tab.click("Key")
  expect tab.texts(css(".start option")) == ["Automatic", "Tail"] and tab.value("Start with") == ""
}

test "saved features that depend on each other are reported, and not followed for ever" {
  feature = `{"id":0,"name":"Loop","values":["x"],"need":{"parent":0,"values":["x"]}}`
  tab = open_stored("\{\"matrix\":\{\"features\":[{feature}]}}")
  expect tab.has_text(css(".alert"), "couldn't be read") and tab.count(css("tbody tr")) == 14
}

test "with the browser's storage full, an edit still shows and can be downloaded" {
  tab = open_with()
  tab.set_storage_full(true)
  click_cell(tab, 3, 2)
  tab.click("long")
  tab.click("Download CSV")
  expect tab.downloads()[0].text().contains("Flies,,one,few,long")
}
