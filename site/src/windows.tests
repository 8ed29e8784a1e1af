// How the page fits windows of each size and shape.
import test_tabs { BrowserTab, css, wait }
import ./helpers { is_inside, link_to, open_page }

with test_tabs

test "the stones and the buttons are all in view, in any shape of window" {
  set_time_limit(3m)
  (width, height) = each((320, 568), (390, 780), (740, 360), (820, 1180), (1280, 650))
  tab = open_page("/?town=17", size: (width, height))
  wait(100ms)
  panel = tab.bounding_box(css(".panel"))
  stones = tab.bounding_boxes(css(".handle"))
  expect stones.all(box => box.width >= 44.0 and not box.overlaps(panel))
  expect not panel.overlaps(tab.bounding_box(css("h1")))
  for box in stones + tab.bounding_boxes(css("button")) + [tab.bounding_box(css("#hint-cost"))] {
    expect box.x >= 0.0 and box.x + box.width <= F64(width)
    expect box.y >= 0.0 and box.y + box.height <= F64(height)
  }
}

test "the letters of the widest town can be read on the smallest phone" {
  tab = open_page("/?town=17", size: (320, 568))
  (letters, hubs) = (tab.bounding_boxes(css(".letter")), tab.bounding_boxes(css(".hub")))

  // A line of 11-pixel type is about 13 pixels high.
  expect letters.size == 12 and letters.all(box => box.height >= 13.0)
  for i, box in letters { expect box.width < hubs[i].width }
}

// How far the rooms stop short of the window's left edge, and of its right.
fn margins_of_rooms(town: Int, width: Int, height: Int) -> (F64, F64) {
  tab = open_page("/?town={town}", size: (width, height))
  rooms = tab.bounding_boxes(css(".vault"))
  last = rooms[rooms.size - 1]
  (rooms[0].x, F64(width) - last.x - last.width)
}

test "the rooms are whole in town 18 on a laptop, and balanced in any large or upright window" {
  set_time_limit(2m)
  (town, width, height) = each((18, 1280, 800), (1, 1280, 800), (17, 1920, 1080), (18, 360, 640))
  (left, right) = margins_of_rooms(town, width, height)
  expect (left - right).abs() < 2.0
  if (town, width) == (18, 1280) { expect right > 0.0 }
}

// Opens the town on a small phone on its side, and then on a laptop whose window takes each size.
fn check_each_size(town: Int, widths: [Int], heights: [Int], check: fn(BrowserTab, Int)) {
  check(open_page(link_to(town), browser: "phone", size: (568, 260)), 260)
  tab = open_page(link_to(town), size: (1280, 650))
  for width in widths {
    for height in heights {
      tab.resize(width, height)
      check(tab, height)
    }
  }
}

// The smallest of these are laptops at 300% and 400% zoom. The page may scroll there.
test "in a window of any size, nothing is cut off, and no stone or button is covered" {
  set_time_limit(3m)
  check_each_size(
    each(1, 17, 18),
    [240, 320, 427, 568, 844],
    [162, 217, 260, 330, 480],
    (tab, _) => {
      (page, panel) = (tab.bounding_box(css("main")), tab.bounding_box(css(".panel")))
      expect page.x == 0.0 and page.y == 0.0 and is_inside(panel, page)
      expect tab.bounding_boxes(css(".panel :is(h2, dd, button)")).all(box => is_inside(box, panel))
      (stones, buttons) =
        (tab.bounding_boxes(css(".handle")), tab.bounding_boxes(css("header button")))
      expect (stones + buttons).all(box => is_inside(box, page) and not box.overlaps(panel))
      expect stones.all(box => box.width >= 24.0 and not buttons.any(it => it.overlaps(box)))
    },
  )
}

test "the title is clear of the panel at any height, and shows wherever there's room" {
  set_time_limit(3m)
  heights = List.filled_by(17, step => 201 + 20 * step)
  check_each_size(each(1, 18, 19), [528, 568, 700, 1280], heights, (tab, height) => {
    // A title that's only for screen readers takes up a single pixel.
    title = tab.bounding_box(css("h1"))
    expect title.width <= 1.0 or not title.overlaps(tab.bounding_box(css(".panel")))
    expect height < 360 or title.width > 100.0
  })
}
