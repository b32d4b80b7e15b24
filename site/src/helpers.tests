// Draws on the easel and reads the picture back, in centimeters with y pointing up.
import test_tabs { BrowserTab, css, wait }
import ./point { Point }

pub fn point_at(tab: BrowserTab, point: Point) { tab.point_at(css("#easel"), point.x, -point.y) }

// Draws a stroke, and leaves the pen down.
pub fn begin(tab: BrowserTab, points: [(Int, Int)]) {
  for at, (x, y) in points {
    point_at(tab, Point(F64(x), F64(y)))
    if at == 0 { tab.pointer_down() }
  }
}

// Draws a stroke, and gives her time to settle.
pub fn sweep(tab: BrowserTab, points: [(Int, Int)]) {
  begin(tab, points)
  tab.pointer_up()
  wait(1s)
}

pub fn path(tab: BrowserTab, selector: Str) -> Text {
  tab.attribute(css(selector), "d") else panic("that isn't a path")
}

// The points that a path of lines or curves is drawn through.
pub fn corners(tab: BrowserTab, selector: Str) -> List<Point> {
  var found = List<Point>()
  for pair in path(tab, selector).replace("M", " ").replace("Q", " ").replace("Z", "").words() {
    (x, some(y)) = pair.cut(',') else panic("that isn't a point")
    found.push(Point(number(x), -number(y)))
  }

  found
}

fn number(text: Str) -> F64 { text.to_float() else panic("that isn't a number") }

pub fn is_wobbling(tab: BrowserTab) -> Bool { tab.count(css("#easel .wobbling")) == 1 }
pub fn captions_on(tab: BrowserTab) -> List<Text> { tab.texts(css(".caption")) }
