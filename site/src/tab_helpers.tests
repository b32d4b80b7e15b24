// Draws on the easel and reads the page back, in centimeters with y pointing up.
import test_tabs { BrowserTab, css, open_tab, wait }
import ./anatomy { Part }
import ./point { Point }
import ./pose_helpers { LimbShape, number, points_in }

pub fn point_at(tab: BrowserTab, point: Point) { tab.point_at(css("#easel"), point.x, -point.y) }

// Draws a stroke, and leaves the pen down.
pub fn begin(tab: BrowserTab, points: [(Int, Int)]) {
  for at, (x, y) in points {
    point_at(tab, Point(F64(x), F64(y)))
    if at == 0 { tab.pointer_down() }
  }
}

// Draws a stroke, and gives her time to settle.
pub fn sweep(tab: BrowserTab, points: [(Int, Int)]) {
  begin(tab, points)
  tab.pointer_up()
  wait(1s)
}

// Presses a control, and gives her time to settle.
pub fn press(tab: BrowserTab, control: Str) {
  tab.click(control)
  wait(1s)
}

// Makes a first visit, and adds a sixth pose to the samples.
pub fn drawn(stance: Str, line: [(Int, Int)], shows_bones: Bool = false) -> BrowserTab {
  tab = open_tab("/")
  if shows_bones { tab.click("Show her bones") }
  for control in ["New pose", stance] { tab.click(control) }
  sweep(tab, line)
  tab
}

pub fn clear_sheet(tab: BrowserTab) {
  tab.click("Clear")
  tab.click("Clear the sheet")
}

pub fn path(tab: BrowserTab, selector: Str) -> Text {
  tab.attribute(css(selector), "d") else panic("that isn't a path")
}

// The path of one of her limbs' shapes, in a picture.
pub fn limb_path(tab: BrowserTab, shape: LimbShape, picture: Str = "#easel") -> Text {
  path(tab, "{picture} .gymnast .{shape.class}[fill='{shape.color}']")
}

pub fn corners(tab: BrowserTab, selector: Str) -> List<Point> { points_in(path(tab, selector)) }

// How far her first support is from the middle of the easel.
pub fn shift(tab: BrowserTab) -> F64 {
  transform = tab.attribute(css(".model"), "transform") else panic("she isn't there")
  number(transform.replace("translate(", "").replace(")", ""))
}

// The order that her bones are drawn in. The panel lists her limbs in the same one.
const drawing_order: List<Part> = [:near_arm, :far_arm, :near_leg, :far_leg, :spine]

// Where a part comes in that order, counting from 1 as CSS does.
fn rank(part: Part) -> Int {
  (drawing_order.find(part) else panic("it has every part")) + 1
}

// A part's joints on the easel, from her first support, while her bones show.
pub fn joints(tab: BrowserTab, part: Part) -> List<Point> {
  corners(tab, "#easel .gymnast .bones:nth-child({rank(part)})")
}

pub fn is_wobbling(tab: BrowserTab) -> Bool { tab.count(css("#easel .wobbling")) == 1 }

pub fn masters(tab: BrowserTab) -> List<Text> {
  tab.texts(css(".limbs span")).map(text => text.lower_ascii())
}

// The shares that the panel shows, in the order near arm, far arm, near leg, far leg.
pub fn shares_in_panel(tab: BrowserTab) -> List<Text> {
  List.filled_by(4, at => tab.texts(css(".limbs li:nth-child({at + 1}) .share")).join(""))
}

pub fn percent_on(tab: BrowserTab, limb: Part) -> Int {
  shares_in_panel(tab)[rank(limb) - 1].replace("%", "").to_int() else panic("there's no share")
}

pub fn captions_on(tab: BrowserTab) -> List<Text> { tab.texts(css(".caption")) }
