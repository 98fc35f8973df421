// The places in the picture that the page tests use, and how to reach them by mouse or by finger.
// The figures are typed here, and not taken from the layout, so that a slip in that shows.
import test_tabs { BrowserTab, css }

// A point of the picture, in its own units.
pub type Place = (F64, F64)

pub const picture_width = 880.0
pub const notch = 11.0

// These are where things rest in a castle that has two handles.
pub const handle_a: Place = (109.0, 518.0)
pub const handle_b: Place = (203.0, 518.0)
pub const mouse_on_a: Place = (109.0, 560.0)
pub const fridge: Place = (360.0, 560.0)

// These are on its pegboard.
pub const eyelet_a: Place = (109.0, 350.0)
pub const eyelet_b: Place = (203.0, 350.0)
pub const door_eyelet: Place = (418.0, 350.0)
pub const first_wheel: Place = (324.0, 184.0)
pub const beam: Place = (600.0, 24.0)
pub const mid_air: Place = (250.0, 120.0)
pub const cord_from_a: Place = (109.0, 200.0)

pub fn below(place: Place, distance: F64) -> Place { (place.0, place.1 + distance) }
pub fn above(place: Place, distance: F64) -> Place { below(place, -distance) }

pub fn point(tab: BrowserTab, place: Place) { tab.point_at(css(".stage"), place.0, place.1) }

pub fn click_at(tab: BrowserTab, place: Place) {
  point(tab, place)
  tab.pointer_down()
  tab.pointer_up()
}

// A finger goes by way of the page, since a step that names the picture would first scroll to it.
pub fn put_finger(tab: BrowserTab, place: Place, finger: Int = 1) {
  (left, top) = on_page(tab, place)
  tab.finger_down(css("html"), left, top, finger: finger)
}

pub fn slide_finger(tab: BrowserTab, place: Place, finger: Int = 1) {
  (left, top) = on_page(tab, place)
  tab.finger_move(css("html"), left, top, finger: finger)
}

fn on_page(tab: BrowserTab, place: Place) -> (F64, F64) {
  box = tab.bounding_box(css(".stage"))
  scale = box.width / picture_width
  (box.x + place.0 * scale, box.y + scrolled(tab) + place.1 * scale)
}

// How far down the page has been scrolled, in pixels.
pub fn scrolled(tab: BrowserTab) -> F64 { -tab.bounding_box(css("html")).y }
