import test_tabs { css, open_tab }

with test_tabs

test "the page opens on the farmhouse, drawn to scale" {
  tab = open_tab("/")
  expect tab.count(css("#stage .figure")) == 20
  expect tab.attribute(css("#stage .rafter_pair .body"), "points") == "30,-204 192,-312 354,-204"
  expect tab.texts(css(`#stage [data-name="Roof"] .reading`)) == ["5,400 lb"]
}
