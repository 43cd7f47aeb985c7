// The lesson that's being played, and the loop that moves it on.
import storage
import ./input
import ./rules/attempt { Attempt }
import ./rules/clock
import ./rules/marks { Mark, Report }
import ./rules/room { Room }
import ./rules/standing { Standing }
import ./rules/timetable { rooms }
import ./rules/trophies { Picture, Trophies }
import ./sound

// A hidden tab gets no frames, so a longer gap than this many seconds is cut short.
const longest_frame = 0.1

pub var room_index = 0
pub var is_card_open = false
var attempt = Attempt(rooms[0])

// The seconds that have passed, but don't yet make a whole tick.
var unspent = 0.0

live report = storage.slot("report", Report {})
live trophies = storage.slot("stars", Trophies {})

pub live current = @attempt.lesson
pub live has_escaped = @current.phase == :escaped
pub live is_in_play = not @has_escaped and not @is_card_open
pub live standing = Standing(rooms, @report.value, @trophies.value)

pub fn best_in(room: Room) -> Mark? { @report.value.best.get(room.title) }

// The shape that won the room's star, if one has.
pub fn trophy_in(room: Room) -> Picture? { @trophies.value.pictures.get(room.title) }

pub fn enter(index: Int) {
  @room_index = index
  @attempt = Attempt(rooms[index])
  @is_card_open = false
}

pub fn toggle_card() {
  @is_card_open = not @is_card_open
  input.release_all()
}

pub fn restart() { enter(@room_index) }

pub fn rub_out() {
  claim never uses Storage

  if @is_in_play { @attempt.rub_out() }
}

pub fn move_on() { enter((@room_index + 1) % rooms.size) }

pub fn pass_time(seconds: F64) {
  @unspent += min(seconds, longest_frame)
  while @unspent >= clock.tick {
    @unspent -= clock.tick
    if @is_in_play { step() }
  }
}

fn step() {
  (was_soft, notices) = (@current.pupil.is_soft(), @current.attention.notices)
  wore_star = @current.wears_star()
  @attempt.advance(input.controls)
  if @current.wears_star() and not wore_star { sound.play(:chime) }
  if @current.attention.notices > notices { sound.play(:scolding) }
  if @current.pupil.is_soft() != was_soft {
    sound.play(if was_soft { :snap } else { :gloop })
  }

  if @has_escaped { finish() }
}

fn finish() {
  sound.play(:bell)

  // The gallery takes over the keyboard, and may not say when a key is let go.
  input.release_all()
  escape = @current
  @report.change(it => it.record(escape.room.title, Mark.earned_by(escape)))
  @trophies.change(it => it.record(escape))
}
