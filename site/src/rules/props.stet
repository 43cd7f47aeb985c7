// The things in a classroom that move.
import ./basket { Basket }
import ./chart { Chart }
import ./lean { Lean }
import ./peg_line { PegLine }
import ./plane { Bounds }
import ./pupil { Pupil }
import ./solid { Solid }

pub data Props { basket: Basket? = none, line: PegLine? = none, chart: Chart? = none }

pub fn Props.advance(edit self, boy: Pupil, lean: Lean) {
  if edit @basket is some(bin) { bin.advance(boy, lean) }
  if edit @line is some(line) { line.advance() }
  if edit @chart is some(sheet) { sheet.advance(boy) }
}

pub fn Props.solids(self, boy: Pupil) -> List<Solid> {
  var all = List<Solid>()
  if @basket is some(bin) { all += bin.solids(boy) }
  if @line is some(line) { all += line.solids(boy) }
  if @chart is some(sheet) { all.push(sheet.solid()) }
  all
}

// The hollow that he's lying in, if there is one.
pub fn Props.bowl(self, boy: Pupil) -> Bounds? { (try @basket).bowl(boy) }
