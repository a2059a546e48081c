// Which part of a diagram is in its frame, and how large it's drawn.
import extra/gestures { Motion }
import extra/zoomable/zoom { Extent, Zoom }

// The size of a name or a date, in the layout's units.
pub const type_size = 13.0

// In pixels, the least that they may open at, and what they open at if there's no room for it all.
const least_type_size = 10.0
const partial_type_size = 11.0

pub data Pair { x: F64, y: F64 }

// `frame` is in whole pixels. `size` and each table's middle are in the layout's units.
pub data Framing { frame: Pair, size: Pair, middles: Map<Text, Pair> }

// The pixels to a unit when it's all shown, which is at a Zoom's scale of 1.
fn Framing.fit(self) -> F64 { min(1.0, min(@frame.x / @size.x, @frame.y / @size.y)) }

fn Framing.is_readable_whole(self) -> Bool { @fit() * type_size >= least_type_size }

// Its size when it's all shown. This is in whole pixels, since a zoom would magnify a browser's
// rounding, and the drawing is in the middle of it.
pub fn Framing.picture(self) -> Pair {
  Pair { x: min(@frame.x, (@size.x * @fit()).ceil()), y: min(@frame.y, (@size.y * @fit()).ceil()) }
}

// However large the diagram is, it can be zoomed to twice its natural size.
pub fn Framing.most(self) -> F64 { max(8.0, 2.0 / @fit()) }

pub fn Framing.shows_all(self, view: Zoom) -> Bool {
  @picture().x * view.scale <= @frame.x and @picture().y * view.scale <= @frame.y
}

pub fn Framing.opening(self, table_id: Str) -> Zoom {
  if @is_readable_whole() { return Zoom.new() }
  @showing(table_id, partial_type_size / type_size / @fit())
}

pub fn Framing.showing(self, table_id: Str, scale: F64) -> Zoom {
  middle = @middles.get(table_id) else return Zoom.new(scale)
  @centered_on(middle, scale)
}

// Returns the view that takes the place of one in `before`, once the tables or the frame have
// changed. The diagram opened at `subject_id`.
pub fn Framing.carry(self, before: Framing, view: Zoom, subject_id: Str) -> Zoom {
  if view == before.opening(subject_id) { return @opening(subject_id) }
  if view.scale == 1.0 { return view }

  // The reader has moved. The type keeps its size, and the box nearest the middle keeps its place.
  center = before.center_of(view)
  staying = before.middles.keys().filter(id => @middles.has(id))
  anchor =
    staying.min_by(id => distance(before.middles[id], center)) else return @opening(subject_id)
  (from, to) = (before.middles[anchor], @middles[anchor])
  moved = Pair { x: center.x + to.x - from.x, y: center.y + to.y - from.y }
  @centered_on(moved, view.scale * before.fit() / @fit())
}

fn distance(a: Pair, b: Pair) -> F64 { (a.x - b.x).abs() + (a.y - b.y).abs() }

fn Framing.center_of(self, view: Zoom) -> Pair {
  Pair {
    x: @size.x / 2.0 + (view.x - 0.5) * @picture().x / @fit(),
    y: @size.y / 2.0 + (view.y - 0.5) * @picture().y / @fit(),
  }
}

// Puts a point as near to the frame's middle as the picture's edges allow.
fn Framing.centered_on(self, point: Pair, scale: F64) -> Zoom {
  picture = @picture()
  x = 0.5 + (point.x - @size.x / 2.0) * @fit() / picture.x
  y = 0.5 + (point.y - @size.y / 2.0) * @fit() / picture.y
  var view = Zoom.new(scale, x, y)
  (across, down) = (Extent.new(@frame.x, picture.x), Extent.new(@frame.y, picture.y))
  view.follow(Motion { x: @frame.x / 2.0, y: @frame.y / 2.0 }, across, down, @most())
  view
}
