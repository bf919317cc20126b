// A canvas that's drawn on in the forest's own meters, with y pointing up.
import browser
import math { tau }
import ../forest { forest_width }
import ../point { Point, at }
import ./color { Color }

// The picture shows a strip of ground below the line that the crew stands on.
pub const view_bottom = -2.5
pub const view_top = 23.5
pub const view_height = view_top - view_bottom

const pixels_a_meter = 45.0
pub const canvas_width = forest_width * pixels_a_meter
pub const canvas_height = view_height * pixels_a_meter

// The place in the forest that's this share of the way across the picture, and down it.
pub fn place_in_view(across: F64, down: F64) -> Point {
  at(across * forest_width, view_top - down * view_height)
}

pub fn share_of_view(place: Point) -> (F64, F64) {
  (place.x / forest_width, (view_top - place.y) / view_height)
}

pub type Brush { pen: CanvasRenderingContext2D }

pub fn brush_for(canvas: HTMLCanvasElement) -> Brush? {
  pen = try canvas.get_context("2d")
  pen.set_transform(pixels_a_meter, 0.0, 0.0, -pixels_a_meter, 0.0, view_top * pixels_a_meter)
  pen.line_cap = :round
  pen.line_join = :round
  Brush { pen }
}

pub fn Brush.clear(self) { @pen.clear_rect(0, view_bottom, forest_width, view_height) }

pub fn Brush.disc(self, center: Point, radius: F64, color: Color) {
  @oval(center, radius, radius, 0.0, color)
}

pub fn Brush.oval(self, center: Point, along: F64, across: F64, heading: F64, color: Color) {
  @pen.begin_path()
  @pen.ellipse(center.x, center.y, along, across, heading, 0, tau)
  @fill(color)
}

// A pointed leaf, from its stalk to its tip.
pub fn Brush.leaf(self, stalk: Point, tip: Point, color: Color, plumpness: F64 = 0.4) {
  middle = stalk.mixed_with(tip, 0.45)
  bulge = (tip - stalk).turned_left() * plumpness
  @pen.begin_path()
  @pen.move_to(stalk.x, stalk.y)
  @pen.quadratic_curve_to(middle.x + bulge.x, middle.y + bulge.y, tip.x, tip.y)
  @pen.quadratic_curve_to(middle.x - bulge.x, middle.y - bulge.y, stalk.x, stalk.y)
  @fill(color)
}

pub fn Brush.shape(self, corners: [Point], color: Color) {
  @trace(corners)
  @fill(color)
}

// A shape whose color fades from its highest point down to its lowest.
pub fn Brush.faded_shape(self, corners: [Point], top: Color, bottom: Color) {
  heights = corners.map(corner => corner.y)
  fade = @pen.create_linear_gradient(0, heights.max() else 0.0, 0, heights.min() else 0.0)
  fade.add_color_stop(0, top.css())
  fade.add_color_stop(1, bottom.css())
  @trace(corners)
  @pen.fill_style = fade
  @pen.fill()
}

// A fade across the whole picture, between two heights.
pub fn Brush.band(self, high: F64, low: F64, top: Color, bottom: Color) {
  corners = [at(0.0, high), at(forest_width, high), at(forest_width, low), at(0.0, low)]
  @faded_shape(corners, top, bottom)
}

pub fn Brush.glow(self, center: Point, radius: F64, color: Color) {
  fade = @pen.create_radial_gradient(center.x, center.y, 0, center.x, center.y, radius)
  fade.add_color_stop(0, color.css())
  fade.add_color_stop(0.35, color.faded(0.4).css())
  fade.add_color_stop(1, color.faded(0.0).css())
  @pen.fill_style = fade
  @pen.fill_rect(center.x - radius, center.y - radius, 2.0 * radius, 2.0 * radius)
}

pub fn Brush.line(self, points: [Point], width: F64, color: Color) {
  @trace(points)
  @stroke(width, color)
}

pub fn Brush.ring(self, center: Point, radius: F64, width: F64, color: Color) {
  @pen.begin_path()
  @pen.arc(center.x, center.y, radius, 0, tau)
  @stroke(width, color)
}

// A line whose width changes evenly from one end to the other, as a bough's does.
pub fn Brush.tapered(self, points: [Point], first_width: F64, last_width: F64, color: Color) {
  var left = List<Point>(), right = List<Point>()
  last = points.size - 1
  for i, point in points {
    along = points[min(i + 1, last)] - points[max(i - 1, 0)]
    width = first_width + (last_width - first_width) * F64(i) / F64(last)
    sideways = along.turned_left() * (width / 2.0 / along.length())
    left.push(point + sideways)
    right.push(point - sideways)
  }

  @shape(left + right.reversed(), color)
}

// Draws a figure around its own origin. If `facing` is negative, the figure is mirrored.
pub fn Brush.placed(
  self,
  origin: Point,
  size: F64,
  draw: fn(),
  tilt: F64 = 0.0,
  facing: F64 = 1.0,
) {
  @pen.save()
  @pen.translate(origin.x, origin.y)
  @pen.rotate(tilt)
  @pen.scale(size.copysign(facing), size)
  draw()
  @pen.restore()
}

pub fn Brush.see_through(self, opacity: F64, draw: fn()) {
  @pen.global_alpha = opacity
  draw()
  @pen.global_alpha = 1.0
}

fn Brush.trace(self, points: [Point]) {
  @pen.begin_path()
  for point in points { @pen.line_to(point.x, point.y) }
}

fn Brush.fill(self, color: Color) {
  @pen.fill_style = color.css()
  @pen.fill()
}

fn Brush.stroke(self, width: F64, color: Color) {
  @pen.line_width = width
  @pen.stroke_style = color.css()
  @pen.stroke()
}
