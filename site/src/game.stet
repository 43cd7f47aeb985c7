// The lesson that's being played, and the loop that moves it on.
import ./input
import ./rules/clock
import ./rules/lesson { Lesson }
import ./rules/timetable { rooms }

// A hidden tab gets no frames, so a longer gap than this many seconds is cut short.
const longest_frame = 0.1

pub var room_index = 0
pub var current = Lesson(rooms[0])

// The seconds that have passed, but don't yet make a whole tick.
var unspent = 0.0

pub fn enter(index: Int) {
  @room_index = index
  @current = Lesson(rooms[index])
}

pub fn restart() { enter(@room_index) }

pub fn pass_time(seconds: F64) {
  @unspent += min(seconds, longest_frame)
  while @unspent >= clock.tick {
    @unspent -= clock.tick
    @current.advance(input.controls)
  }
}
