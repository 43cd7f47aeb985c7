// What the report card adds up to.
import ./marks { Report }
import ./room { Room }
import ./trophies { Trophies }

pub data Standing { rooms: Size, top_marks: Size, stars: Size }

pub fn Standing.new(rooms: [Room], report: Report, won: Trophies) -> Standing {
  claim result.is_top_of_class() == every room in rooms {
    won.pictures.has(room.title)
      and report.best.get(room.title) is some(best)
      and best.grade() == "A+"
  }

  Standing {
    rooms: rooms.size,
    top_marks: rooms.count(room => report.best.get(room.title) is some(best) and best.faults == 0),
    stars: rooms.count(room => won.pictures.has(room.title)),
  }
}

pub fn Standing.is_top_of_class(self) -> Bool { @top_marks == @rooms and @stars == @rooms }
