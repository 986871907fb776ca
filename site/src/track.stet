// A thread as it's pricked on the card: the holes that it runs through, from the top down.
import ./pattern { Pattern, Route }
import ./pillow
import ./point { Point }

pub const last_row = 12
pub const last_column = 12

pub type Row = Int where 0 <= it <= last_row
pub type Column = Int where 0 <= it <= last_column
pub data Hole { column: Column, row: Row }

pub fn letter(column: Column) -> Text { "{Char(u8('A' + column))}" }
pub fn Hole.name(self) -> Text { "{letter(@column)}{@row}" }
pub fn Hole.spot(self) -> Point { pillow.spot(F64(@column - last_column / 2), F64(@row)) }

pub fn Hole.leads_to(self, next: Hole) -> Bool {
  down = next.row - @row
  down >= 2 and (next.column - @column).abs() <= down and next.row != last_row - 1
}

// Whatever makes a track has to keep to the card's rules, even if it reads one from a link.
pub data Track { holes: List<Hole> } where are_picks(holes)

fn are_picks(holes: [Hole]) -> Bool {
  holes.first()?.row == 0 and every i in 1..holes.size { holes[i - 1].leads_to(holes[i]) }
}

pub fn Track.start(self) -> Hole { @holes[0] }
pub fn Track.end(self) -> Hole { @holes[@holes.size - 1] }
pub fn Track.is_finished(self) -> Bool { @end().row == last_row }
pub fn Track.name(self) -> Text { @holes.map(hole => hole.name()).join(" ") }

// No thread is ever stuck: one that isn't finished can always go straight down to the last row.
pub proof fn can_always_finish(track: Track) {
  claim track.is_finished() or track.end().leads_to(Hole { ..track.end(), row: last_row })
}

pub fn Track.mirrored(self) -> Track {
  claim result.holes.size == @holes.size and every i, hole in @holes {
    result.holes[i].row == hole.row and result.holes[i].column + hole.column == last_column
  }

  Track { holes: @holes.map(hole => Hole { ..hole, column: last_column - hole.column }) }
}

// Drops each hole that the thread runs straight through.
pub fn Track.trimmed(self) -> Track {
  claim result.start() == @start() and result.end() == @end()

  var holes: List<Hole> = [@start()]
  for hole in @holes[1..] {
    if holes is [.., before, last] and turn(before, last, hole) == 0 { _ = holes.pop() }
    holes.push(hole)
  }

  Track { holes }
}

// This is positive if the way through these holes bends to the right, as the player sees it.
pub fn turn(before: Hole, at: Hole, after: Hole) -> Int {
  (after.column - at.column) * (at.row - before.row)
    - (at.column - before.column) * (after.row - at.row)
}

// In a trimmed track, these are the holes that have pins.
pub fn Track.pins(self) -> [Hole] { @holes[1..max(@holes.size - 1, 1)] }

pub fn Track.bends_right(self, index: Int) -> Bool {
  turn(@holes[index - 1], @holes[index], @holes[index + 1]) > 0
}

// A track that has only its start has no route yet.
pub fn Track.route(self) -> Route? {
  if @holes.size < 2 { return none }
  Route { spots: @trimmed().holes.map(hole => hole.spot()) }
}

// The pins and crossings of these threads, as far as they go. It has no name yet.
pub fn pattern_of(threads: [Track]) -> Pattern {
  Pattern("", "", threads.filter_map(each => each.route()))
}
