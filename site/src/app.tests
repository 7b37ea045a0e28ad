import test_tabs { BrowserTab, TestColor, css, open_tab, wait }

test "the page opens on a cliff, between the sky and the sea" with test_tabs {
  tab = open_tab("/")
  tab.resize(1200, 800)
  wait(100ms)
  sky = tab.color_at(css("#scene"), 600.0, 5.0)
  sea = tab.color_at(css("#scene"), 20.0, 600.0)
  rock = tab.color_at(css("#scene"), 1150.0, 400.0)
  expect sky.b > 200 and sea.b > sea.r + 60 and rock.r > rock.b
}

test "unknown cells are paper, a blowhole is a dark hollow, and an inlet is water" with test_tabs {
  tab = open_tab("/")
  wait(100ms)
  expect color_of(tab, 2, 1).r > 200
  expect color_of(tab, 1, 0).r < 60
  expect color_of(tab, 2, 7).b > 120 and color_of(tab, 1, 7).b < 100
}

fn color_of(tab: BrowserTab, column: Int, row: Int) -> TestColor {
  board = tab.bounding_box(css("#board"))
  cell = board.width / 8.0
  tab.color_at(
    css("#scene"),
    board.x + (F64(column) + 0.5) * cell,
    board.y + (F64(row) + 0.5) * cell,
  )
}
