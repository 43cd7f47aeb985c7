// Draws the furniture that stays where it's put.
import browser
import ../rules/furniture { Piece, plank_thickness, post_radius }
import ../rules/plane { Bounds, xy }
import ./brush {
  Pen, area, box, curve, disc, edge, fill, follow, ink, inked_box, inked_line, line, paper, placed,
  steel, wood,
}

const covers = ["#3f8f8a", "#e9b13c", "#8a62a8", "#5c9e4a", "#d97b8e"]

// He passes in front of legs and wheels, so they're as pale as the scenery.
const leg_color = "#7f9a98"

pub fn draw(pen: Pen, piece: Piece) {
  match piece.kind {
    :chair => draw_chair(pen, piece)
    :desk => draw_desk(pen, piece.bounds)
    :books => draw_books(pen, piece.bounds)
    :cupboard => draw_cupboard(pen, piece.bounds)
    :cart => draw_cart(pen, piece.cart_body())
    :ramp_up | :ramp_down => draw_ramp(pen, piece)
  }
}

// A school bag fills the space under the seat, which is why he can't get through there.
fn draw_chair(pen: Pen, chair: Piece) {
  (back, seat, bounds) = (chair.back_top(), chair.seat_corner(), chair.bounds)
  inked_box(pen, area(seat.x + 3.0, seat.y + 16.0, 56.0, 47.0), "#e9b13c", 12.0)
  inked_box(pen, area(seat.x + 15.0, seat.y + 38.0, 32.0, 17.0), "#cf8f26")
  inked_box(pen, Bounds { ..bounds, left: bounds.right - 10.0, top: seat.y }, steel, 3.0)
  inked_box(pen, Bounds { ..bounds, top: seat.y, bottom: seat.y + 12.0 }, wood)
  inked_box(
    pen,
    Bounds { ..bounds, left: back.x - 6.0, right: back.x + 6.0, top: back.y },
    steel,
    3.0,
  )
  inked_line(pen, back, back + xy(0.0, 48.0), wood, 2.0 * post_radius)
}

fn draw_desk(pen: Pen, bounds: Bounds) {
  for x in [bounds.left + 14.0, bounds.right - 22.0] {
    box(pen, Bounds { ..bounds, left: x, right: x + 8.0 }, leg_color)
  }

  inked_box(pen, Bounds { ..bounds, bottom: bounds.top + plank_thickness }, wood)
}

fn draw_books(pen: Pen, bounds: Bounds) {
  count = (bounds.height() / 21.0).round().to_int_clamped(1, 20)
  thickness = bounds.height() / F64(count)
  for index in 0..count {
    left = bounds.left + F64(index * 5 % 7) - 3.0
    top = bounds.top + F64(index) * thickness
    inked_box(pen, area(left, top, bounds.width(), thickness), covers[index % covers.size], 4.0)
    box(pen, area(left + 26.0, top + thickness * 0.3, 44.0, thickness * 0.4), paper, 2.0)
    box(pen, area(left + 10.0, top + 2.0, 4.0, thickness - 4.0), "rgb(255 255 255 / 0.5)")
  }
}

fn draw_cupboard(pen: Pen, bounds: Bounds) {
  inked_box(pen, bounds, "#5f8fb4")
  doors = (bounds.width() / 70.0).round().to_int_clamped(1, 20)
  width = (bounds.width() - 8.0) / F64(doors)
  for index in 0..doors {
    door = area(
      bounds.left + 8.0 + F64(index) * width,
      bounds.top + 10.0,
      width - 8.0,
      bounds.height() - 22.0,
    )
    box(pen, door, "#79a8ca", 3.0)
    edge(pen, "#46708f", 2.0)
    placed(
      pen,
      xy(door.center().x, door.top),
      () => curve(pen, "M-14 14 h28 m-28 8 h28 m-28 8 h28", "#46708f"),
    )
    disc(pen, xy(door.right - 9.0, door.center().y + 8.0), 3.5, ink)
  }
}

// It's the television that gets wheeled in on the last day of term.
fn draw_cart(pen: Pen, body: Bounds) {
  for x in [body.left + 16.0, body.right - 16.0] {
    line(pen, xy(x, body.bottom), xy(x, -9.0), leg_color, 6.0)
    disc(pen, xy(x, -9.0), 9.0, leg_color)
  }

  inked_box(pen, Bounds { ..body, top: body.top + 96.0 }, steel)
  inked_box(pen, Bounds { ..body, bottom: body.top + 96.0 }, "#8a6248", 8.0)
  placed(pen, xy(body.left, body.top), () => {
    inked_box(pen, area(10.0, 12.0, 88.0, 72.0), "#a9cfc9", 16.0)
    curve(pen, "M22 40 q2 -16 20 -17", "white", 4.0)
    for y in [28.0, 50.0] { disc(pen, xy(113.0, y), 6.0, paper) }
    inked_box(pen, area(16.0, 118.0, 98.0, 26.0), "#c9ced1", 3.0)
    curve(pen, "M28 131 h48", ink, 5.0)
    disc(pen, xy(98.0, 131.0), 3.5, "#4fae5c")
  })
}

// A ramp is the big set square from beside the blackboard.
fn draw_ramp(pen: Pen, ramp: Piece) {
  (toe, peak, heel) = ramp.ramp_corners()
  follow(pen, [[toe, peak, heel]])
  fill(pen, "rgb(255 255 255 / 0.45)")
  edge(pen, ink, 2.0 * post_radius + 3.0)
  edge(pen, "#ffd23f", 2.0 * post_radius - 3.0)
  for mark in 1..20 {
    point = toe.mix(peak, F64(mark) / 20.0)
    line(
      pen,
      point - xy(0.0, post_radius),
      point - xy(0.0, if mark % 5 == 0 { -2.0 } else { 3.0 }),
      ink,
      1.5,
    )
  }
}
