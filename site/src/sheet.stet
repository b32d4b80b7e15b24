// The reference sheet: the poses in their order along the beam, and which one is on the easel.
import json { Json }
import ./study { Study }

pub data Entry { key id: Int, study: Study }
pub Entry is Json

// `open` is a position. While it's none, the easel is empty, and the next line adds a pose.
pub type Sheet { pub readonly entries: List<Entry>, pub readonly open: Int? }
  claim if @open is some(at) { 0 <= at < @entries.size }
  // allow(slow-guard): a sheet has as many poses as someone has drawn by hand.
  claim every later in 0..@entries.size {
    every earlier in 0..later { @entries[earlier].id != @entries[later].id }
  }

pub Sheet is Json

pub fn Sheet.new() -> Sheet { Sheet { entries: [], open: none } }

pub fn Sheet.current(self) -> Study? { @entries[try @open].study }
pub fn Sheet.position(self, id: Int) -> Int? { @entries.find_where(entry => entry.id == id) }

pub fn Sheet.select(edit self, id: Int) { @open = @position(id) }
pub fn Sheet.deselect(edit self) { @open = none }

// Replaces the pose that's open, or else adds one at the end and opens that.
pub fn Sheet.put(edit self, study: Study) {
  claim @open is some(at) and identical(@entries[at].study, study)
  claim @entries.size == old @entries.size + if old @open is none { 1 } else { 0 }

  // Drawing never costs any other pose.
  claim every at, entry in old @entries { old @open == at or identical(@entries[at], entry) }

  if @open is some(at) {
    @entries[at].study = study
  } else {
    id = @unused_id()
    @entries.push(Entry { id, study })
    @open = @entries.size - 1
  }
}

fn Sheet.unused_id(self) -> Int {
  claim every entry in @entries { entry.id != result }

  var id = 0
  while @position(id) is not none { id += 1 }
  id
}

// If that pose was open, the easel is left empty.
pub fn Sheet.remove(edit self, id: Int) {
  // That pose goes, and the others stay in their order.
  claim match old @position(id) {
    some(gone) => identical(@entries[..], old @entries[..gone] + old @entries[gone + 1..])
    none => identical(self, old self)
  }

  // The next stroke redraws the open pose, so that mustn't become another.
  claim @open_id() == if old @open_id() == id { none } else { old @open_id() }

  at = @position(id) else return
  open_id = @open_id()
  @entries.remove(at)
  @open = @entries.find_where(entry => entry.id == open_id)
}

// Moves a pose to a position. The same pose stays open.
pub fn Sheet.move(edit self, id: Int, to: Size) {
  claim is_permutation(@entries, old @entries)
  claim @open_id() == old @open_id()
  claim if old @position(id) is not none { @entries[min(to, @entries.size - 1)].id == id }

  from = @position(id) else return
  open_id = @open_id()
  moved = @entries.remove(from)
  @entries.insert(min(to, @entries.size), moved)
  @open = @entries.find_where(entry => entry.id == open_id)
}

pub fn Sheet.open_id(self) -> Int? { @entries[try @open].id }
