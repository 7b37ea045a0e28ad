import test_tabs { css, wait }
import ./player { cell, color_of, open_game, row_marks }

with test_tabs

test "the page opens on a cliff, between the sky and the sea" {
  tab = open_game()
  wait(1s)
  sky = tab.color_at(css("#scene"), 500.0, 5.0)
  sea = tab.color_at(css("#scene"), 20.0, 560.0)
  rock = tab.color_at(css("#scene"), 950.0, 300.0)
  expect sky.b > 200 and sea.b > sea.r + 60 and rock.r > rock.b
}

test "the canvas draws each cell as it's marked" {
  tab = open_game()
  tab.click(cell(0, 1))
  tab.right_click(cell(2, 1))
  (hollow, rock, paper) = (color_of(tab, 0, 1), color_of(tab, 2, 1), color_of(tab, 4, 1))
  expect hollow.r < 60 and hollow.b > hollow.r
  expect 120 < rock.r < 190 and rock.b < 90
  expect paper.r > 200 and paper.b > 170
  expect color_of(tab, 4, 4).b > 120 and color_of(tab, 3, 4).b < 100
}
