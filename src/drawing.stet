// What a feature looks like on its sheet.
import json { Json }
import unicode
import ./grid { Grid, Point, SheetId }
import ./matching_spec { stays_on }

pub type Kind = Text
  where 1 <= it.size <= 40 and it.bytes.all(byte => byte is 'a'..='z' | '0'..='9' | '_'),
    "must be 1 to 40 lower-case letters, digits or underscores"

pub type Name = Text where it.size <= 400

pub type Line = List<Point>
  where 2 <= it.size <= 10_000 and it.any(point => point != it[0]),
    "must have 2 to 10,000 points, which aren't all the same"

// `line` comes first for the access test's sake, as main.tests explains.
pub type Geometry = line(Line) | point(Point)

pub type End = first | last

// The ends at which a line really stops, and which therefore cross no edge.
pub type TrueEnds = List<End>
  where it.size <= 1 or (it.size == 2 and it[0] != it[1]), "must not repeat a word"

// A feature that has no name has "".
pub data Drawing { kind: Kind, name: Name = "", geometry: Geometry, true_ends: TrueEnds? = none }
  where geometry is :line(_) or (true_ends?.size else 0) == 0, "can't have true_ends on a point"

pub Drawing is Json { kind as "type" }

// A sheet is a rectangle, so a line is inside it if all of its points are.
pub fn Drawing.fits(self, layout: Grid, sheet: SheetId) -> Bool {
  claim result == stays_on(layout, sheet, self)

  match @geometry {
    :point(point) => layout.covers(sheet, point)
    :line(points) => points.all(point => layout.covers(sheet, point))
  }
}

pub fn Drawing.point_count(self) -> Size {
  match @geometry {
    :point(_) => 1
    :line(points) => points.size
  }
}

pub fn Drawing.marks(self, end: End) -> Bool { @true_ends is some(marked) and marked.has(end) }

// Trims the name and gives its accents one spelling, so that names can be compared with `==`, and
// puts the marks as replies show them. Returns none if that spelling is too long.
pub fn Drawing.normalized(self) -> Drawing? {
  true_ends: TrueEnds? = match (@marks(:first), @marks(:last)) {
    (true, true) => [:first, :last]
    (true, false) => [:first]
    (false, true) => [:last]
    (false, false) => none
  }

  Drawing { ..self, name: try Name.of(unicode.nfc(unicode.trim(@name))), true_ends }
}
