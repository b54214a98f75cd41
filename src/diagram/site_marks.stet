// A pit is a triangle that points up, the way that it moves the curve, and a tip points down.
import markup
import ../sites { Kind }
import ./shapes { Point }

pub const style: Html = embed "site_style.html"

// Goes all the way around, from the apex and back to it.
pub fn outline(kind: Kind, center: Point) -> [Point; 4] {
  rise = if kind is :pit { 6.0 } else { -6.0 }
  apex = Point(center.x, center.y - rise)
  [apex, Point(center.x + 7.0, center.y + rise), Point(center.x - 7.0, center.y + rise), apex]
}

pub fn draw(kind: Kind, center: Point) -> Html {
  shapes.area(kind.name, outline(kind, center)[..3])
}
