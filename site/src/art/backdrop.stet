// Draws the scenery, none of which the pupil can touch.
import browser
import math { pi, tau }
import ../rules/plane { Bounds, heading, xy, zero }
import ../rules/room { Room, doorway }
import ./brush { Pen, area, box, curve, disc, edge, line, paper, patch, placed, write }
import ./camera { floor_depth }

const frame_color = "#c9a877"
const pastels = ["#e9a79a", "#eccb7c", "#a4c9a0", "#9dbfd8", "#c3aed3"]

pub fn draw_wall(pen: Pen, classroom: Room, seconds: F64) {
  box(pen, area(0.0, -room.height, room.width, room.height), "#f1e5c8")
  box(pen, area(0.0, -170.0, room.width, 170.0), "#c3d6c0")
  box(pen, area(0.0, -176.0, room.width, 8.0), "#adc4ac")
  box(pen, area(0.0, -14.0, room.width, 14.0), "#adc4ac")

  board = area(classroom.teacher.x - 230.0, -520.0, 460.0, 280.0)
  for slot in 0..5 {
    left = 70.0 + F64(slot) * 275.0
    if left + 215.0 > board.left and left - 25.0 < board.right { continue }
    placed(pen, xy(left, -510.0), () => draw_window(pen, seconds + F64(slot) * 23.0))
  }

  for seat in 0..4 {
    x = 350.0 + F64(seat) * 260.0
    if x + 220.0 < classroom.teacher.x {
      placed(pen, xy(x, 0.0), () => draw_classmate(pen, seat, seconds))
    }
  }

  draw_board(pen, board, classroom.sums)
  draw_bunting(pen)
  draw_door(pen)
  placed(pen, xy(1515.0, -480.0), () => draw_clock(pen, seconds))
}

pub fn draw_floor(pen: Pen) {
  box(pen, area(0.0, 0.0, room.width, floor_depth), "#b67f4d")
  for row in 0..3 {
    top = F64(row) * 27.0
    box(pen, area(0.0, top, room.width, 2.0), "#9c693c")
    for board in 0..8 {
      box(pen, area(F64(board * 220 + row * 83 % 220), top, 2.0, 27.0), "#9c693c")
    }
  }

  box(pen, area(0.0, -1.0, room.width, 3.0), brush.ink)
}

// It's a lovely day outside.
fn draw_window(pen: Pen, seconds: F64) {
  pen.save()
  box(pen, area(0.0, 0.0, 190.0, 240.0), "#c4e4f0")
  pen.clip()
  cloud = "M0 0 a16 16 0 0 1 10 -28 a22 22 0 0 1 42 -4 a17 17 0 0 1 12 32 Z"
  placed(pen, xy((seconds * 5.0).floor_mod(290.0) - 90.0, 84.0), () => patch(pen, cloud, "white"))
  patch(pen, "M0 200 Q60 160 120 192 T260 180 V240 H0 Z", "#b5d9a4")
  pen.restore()
  curve(pen, "M0 0 H190 V240 H0 Z M95 0 V240 M0 120 H190 M-10 244 H200", paper, 9.0)
}

fn draw_board(pen: Pen, board: Bounds, sums: [Text]) {
  box(pen, board, "#4a7264", 4.0)
  edge(pen, frame_color, 12.0)
  box(pen, area(board.left + 40.0, board.bottom - 17.0, 44.0, 11.0), "#e3d3b0", 2.0)
  for index, sum in sums {
    write(pen, sum, xy(board.center().x, board.top + 42.0 + F64(index) * 38.0), 26.0, "#e2efe4")
  }
}

// The rest of the class is asleep.
fn draw_classmate(pen: Pen, seat: Int, seconds: F64) {
  breath = (seconds * 1.6 + F64(seat) * 2.0).sin()
  curve(pen, "M0 -128 V-4 M0 -56 H52 V-4 M70 -98 H160 M82 -98 V-4 M148 -98 V-4", "#a3bba6", 7.0)
  curve(pen, "M20 -68 H62 V-16 h10", "#9db0bd", 16.0)
  curve(pen, "M24 -78 Q24 {breath * 2.0 - 116.0} 62 -118", pastels[(seat + 3) % 5], 34.0)
  disc(pen, xy(90.0, -132.0), 23.0, ["#b59a7c", "#9a8f8c", "#dcbf84"][seat % 3])
  disc(pen, xy(96.0, -126.0), 18.0, ["#efd3b4", "#c4a083", "#e3bd9c"][seat % 3])
  curve(pen, "M62 -108 H122", pastels[(seat + 3) % 5], 13.0)
  curve(pen, "M96 -128 q4 4 9 0", "#8d7b6c", 2.0)
  drift = (seconds * 0.35 + F64(seat) * 0.4 + 0.3).floor_mod(1.0)
  write(
    pen,
    "z",
    xy(122.0, -156.0) + xy(22.0, -50.0) * drift,
    22.0,
    "rgb(110 130 125 / {(drift * pi).sin()})",
  )
}

fn draw_bunting(pen: Pen) {
  for index, digit in "3.14159265358979323846264338".bytes {
    sag = (F64(index % 7) / 7.0 * pi).sin() * 14.0
    placed(pen, xy(30.0 + F64(index) * 57.0, sag - room.height), () => {
      patch(pen, "M-26 0 H26 L0 48 Z", pastels[index % 5])
      write(pen, "{Char(digit)}", xy(0.0, 16.0), 19.0, paper)
    })
  }
}

fn draw_door(pen: Pen) {
  opening = area(doorway.left - 25.0, -330.0, 140.0, 330.0)
  box(pen, opening, "#9fdcf5")
  placed(pen, xy(opening.left, 0.0), () => {
    disc(pen, xy(92.0, -262.0), 30.0, "#ffe066")
    curve(pen, "M42 -100 V-160", "#9a6b43", 10.0)
    disc(pen, xy(42.0, -180.0), 33.0, "#58b05c")
    patch(pen, "M0 -100 Q70 -128 140 -92 V0 H0 Z", "#86cf6a")
    patch(pen, "M20 0 Q96 -50 84 -110 h10 Q130 -50 112 0 Z", "#f3e2ab")
    curve(pen, "M0 0 V{opening.top} H140 V0", "#a87545", 12.0)
    box(pen, area(24.0, opening.top - 52.0, 92.0, 36.0), "#2f9457", 6.0)
    write(pen, "EXIT", xy(70.0, opening.top - 33.0), 23.0, "white")
  })
}

// The lesson has barely begun, and only the second hand ever seems to move.
fn draw_clock(pen: Pen, seconds: F64) {
  disc(pen, zero, 42.0, paper)
  edge(pen, frame_color, 7.0)
  for hour in 0..12 {
    disc(pen, heading(tau * F64(hour) / 12.0) * 32.0, 1.8, "#8d7b6c")
  }

  curve(pen, "M-20 -2 L0 0 L14 -25", "#8d7b6c", 4.0)
  line(pen, zero, heading(tau * (seconds.floor() - 15.0) / 60.0) * 31.0, "#d9705e", 2.0)
}
