// What a surveyor sends, and the checks on it that don't depend on the map or the queue.
import error
import json { Json }
import ./cutting
import ./drawing { Drawing }
import ./grid { Grid, SheetId }
import ./state { Remark, State }

const max_parts = 200

pub type Action = add | change | remove
type Version = Size where it >= 1

pub data NewProposal is Json {
  action: Action,
  feature_id: Text?,
  base_version: Version?,
  drawing: Drawing?,
  note: Remark = "",
}

// Returns the feature that's to be changed or removed, and its version, or none for an addition.
pub fn NewProposal.target(self) -> (Text, Size)? {
  match (@action, @feature_id, @base_version, @drawing is not none) {
    (:add, none, none, true) => none
    (:change, some(id), some(version), true) | (:remove, some(id), some(version), false) =>
      (id, version)
    (:add, _, _, _) =>
      fail error.bad_request("add takes a drawing, and no feature_id or base_version")
    (:change, _, _, _) =>
      fail error.bad_request("change takes a feature_id, a base_version and a drawing")
    (:remove, _, _, _) =>
      fail error.bad_request("remove takes a feature_id and a base_version, and no drawing")
  }
}

pub fn checked_drawing(sent: Drawing, layout: Grid, sheet: SheetId) -> Drawing {
  if not sent.fits(layout, sheet) {
    fail error.new(422, "the drawing leaves its sheet, so split it at the edge", code: "off_sheet")
  }

  error.check_field("drawing.name", sent.normalized(), "is too long")
}

pub data NewPart {
  sheet: SheetId?,
  action: Action,
  feature_id: Text?,
  base_version: Version?,
  drawing: Drawing?,
}

pub data NewCorrection is Json { parts: List<NewPart>, note: Remark = "" }

// A proposal that's still to be checked, and the place in `parts` that it came from.
pub data Draft { place: Int, sheet: SheetId, body: NewProposal }

pub fn drafts_of(state: State, new: NewCorrection) -> List<Draft> {
  claim if succeeds { 1 <= result.size <= 200 }

  if not (1 <= new.parts.size <= max_parts) { fail wrong_part_count() }

  var drafts = List<Draft>()
  for place, sent in new.parts {
    NewPart { sheet, action, feature_id, base_version, drawing } = sent
    if feature_id is not none and new.parts[..place].any(other => other.feature_id == feature_id) {
      fail in_part(place, error.bad_request("an earlier part is about the same feature"))
    }

    body = NewProposal { action, feature_id, base_version, drawing, note: new.note }
    match sheet {
      some(named) => drafts.push(Draft { place, sheet: named, body })
      none => drafts.append(cut_up(state, place, body) catch e { fail in_part(place, e) })
    }

    if drafts.size > max_parts { fail wrong_part_count() }
  }

  drafts
}

// Returns a draft for each piece of a part that was sent without a sheet.
fn cut_up(state: State, place: Int, body: NewProposal) -> List<Draft> {
  claim if succeeds { result.size >= 1 }

  if body.target() is none and body.drawing is some(whole) and whole.geometry is :line(line) {
    layout = state.required_grid()
    pieces = cutting.cut(layout, line, max_parts) catch e {
      fail match e {
        :leaves_grid => error.new(422, "the line leaves the grid", code: "off_sheet")
        :too_many_pieces => wrong_part_count()
      }
    }

    return List.filled_by(pieces.size, i => Draft {
      place,
      sheet: pieces[i].sheet,
      body: NewProposal {
        action: :add,
        feature_id: none,
        base_version: none,
        drawing: cutting.drawing_of(whole, pieces, i),
        note: body.note,
      },
    })
  }

  fail error.bad_request("only a part that adds a line may leave out its sheet")
}

fn wrong_part_count() -> error.Error {
  error.bad_request("a correction must have 1 to {max_parts} parts, once its lines are cut")
}

// Names the part in a refusal, as the JSON reader does for one that's malformed.
pub fn in_part(place: Int, take refusal: error.Error) -> error.Error {
  field = error.field_of(refusal)
  path = if field.is_empty() { "parts[{place}]" } else { "parts[{place}].{field}" }
  error.with_field(refusal, path)
}
