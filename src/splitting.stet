// Cuts a text into parts. A text is given as the width of each of its characters, so the same rule
// serves every encoding.
import json { Json }

// How many units a character takes.
pub type Width = Int where 1 <= it <= 2

// How many units fit in a message that travels alone, and in each part of a longer one, which loses
// some room to the header that joins the parts.
pub data Capacity { single: Size, per_part: Size }
  where 2 <= per_part <= single, "per_part must be at least 2, and no more than single"

pub Capacity is Json

// The characters from `start` up to `end`. A part counts whole characters and not units, so there
// is no way to write down one that ends in the middle of a character.
pub data Part { start: Size, end: Size }

spec fn units(widths: [Width], start: Int, end: Int) -> Int { widths[start..end].sum() }

// Each of the first `count` characters is in exactly one part, in order.
spec fn covers(parts: [Part], count: Int) -> Bool {
  parts.size >= 1
    and parts[0].start == 0
    and parts[parts.size - 1].end == count
    and every part in parts { part.start <= part.end <= count }
    and every i in 1..parts.size { parts[i].start == parts[i - 1].end }
}

// The parts carry the whole text, and none of them holds too much.
pub spec fn carries(parts: [Part], widths: [Width], capacity: Capacity) -> Bool {
  limit = if parts.size == 1 { capacity.single } else { capacity.per_part }
  covers(parts, widths.size)
    and every part in parts { units(widths, part.start, part.end) <= limit }
}

// The character after the part wouldn't have fitted in it.
spec fn is_full(part: Part, widths: [Width], room: Int) -> Bool {
  part.start <= part.end < widths.size and units(widths, part.start, part.end + 1) > room
}

// An empty text still takes one part.
pub fn split(widths: [Width], capacity: Capacity) -> List<Part> {
  claim carries(result, widths, capacity)
  claim (result.size == 1) == (widths.sum() <= capacity.single)
  claim every i in 0..result.size - 1 { is_full(result[i], widths, capacity.per_part) }

  if widths.sum() <= capacity.single { return [Part { start: 0, end: widths.size }] }

  var parts = List<Part>(), start: Size = 0, used = 0
  for at, width in widths {
    invariant start <= at and used == units(widths, start, at) and used <= capacity.per_part
    invariant if parts.is_empty() { start == 0 } else { covers(parts, start) }

    if used + width > capacity.per_part {
      parts.push(Part { start, end: at })
      start = at
      used = 0
    }

    used += width
  }

  parts.push(Part { start, end: widths.size })
  parts
}

// The text can be cut into `count` parts, and into no fewer.
pub spec fn is_fewest(count: Int, widths: [Width], capacity: Capacity) -> Bool {
  any parts: List<Part> { parts.size == count and carries(parts, widths, capacity) }
    and every parts: List<Part> {
      if carries(parts, widths, capacity) { count <= parts.size }
    }
}

pub fn count_parts(widths: [Width], capacity: Capacity) -> Size {
  claim is_fewest(result, widths, capacity)

  parts = split(widths, capacity)
  prove every other: List<Part> {
    if carries(other, widths, capacity) { parts.size <= other.size }
  } by {
    split_takes_the_fewest_parts(widths, capacity, other)
  }

  parts.size
}

// No other way of cutting the text takes fewer parts, so no overcharge is hidden.
pub proof fn split_takes_the_fewest_parts(widths: [Width], capacity: Capacity, other: [Part]) {
  require carries(other, widths, capacity)
  claim split(widths, capacity).size <= other.size

  ours = split(widths, capacity)
  if other.size > 1 and ours.size > other.size {
    stays_ahead(widths, capacity.per_part, ours, other, other.size - 1)
  }
}

// Parts that are filled to the brim reach at least as far as any others.
proof fn stays_ahead(widths: [Width], room: Int, ours: [Part], other: [Part], i: Int) {
  require covers(ours, widths.size), covers(other, widths.size)
  require every k in 0..ours.size - 1 { is_full(ours[k], widths, room) }
  require every part in other { units(widths, part.start, part.end) <= room }
  require 0 <= i < other.size, i < ours.size - 1
  claim ours[i].end >= other[i].end

  if i > 0 { stays_ahead(widths, room, ours, other, i - 1) }
  if ours[i].end < other[i].end {
    prove units(widths, ours[i].start, ours[i].end + 1)
      <= units(widths, other[i].start, other[i].end)
  }
}
