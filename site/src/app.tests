import test_tabs { css, open_tab, wait }

test "the page opens on a cliff, between the sky and the sea" with test_tabs {
  tab = open_tab("/")
  tab.resize(1200, 800)
  wait(100ms)
  sky = tab.color_at(css("#scene"), 600.0, 5.0)
  sea = tab.color_at(css("#scene"), 20.0, 600.0)
  rock = tab.color_at(css("#scene"), 1150.0, 400.0)
  expect sky.b > 200 and sea.b > sea.r + 60 and rock.r > rock.b
}
