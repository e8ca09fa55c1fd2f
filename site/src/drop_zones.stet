// The parts of the page that matter when a dragged item is let go. Each has its zone's mark, in the
// attribute data-drop-zone.
import browser
import ./rules/level { Level, Place }

pub type Zone = picture | place(Place)

pub table mark(zone: Zone) -> Text {
  :picture             => "picture"
  :place(none)         => "shelf"
  :place(some(basket)) => "basket-{basket}"
}

// Returns the zone that can be seen at this point of the window.
pub fn zone_at(level: Level, x: F64, y: F64) -> Zone? {
  element = try document.element_from_point(x, y)?.closest("[data-drop-zone]")
  zones = [Zone.picture] + level.places().map(place => Zone.place(place))
  zones.first_where(zone => element.get_attribute("data-drop-zone") == mark(zone))
}
