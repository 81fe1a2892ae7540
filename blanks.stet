// Moves records among null bitmaps, reserved values and reason codes, and keeps every kind of
// missing answer distinct.

pub module

import ./core/batch
import ./core/convert
import ./core/field
import ./core/layout
import ./core/span
import ./core/survey
import ./core/view

pub type Reason = field.Reason
pub type Cell = field.Cell
pub type Width = field.Width
pub type Kind = field.Kind
pub type Marker = field.Marker
pub type Bitmap = field.Bitmap
pub type Codes = field.Codes
pub type Representation = field.Representation
pub type Field = field.Field
pub type ByteOrder = span.ByteOrder
pub type Placed = layout.Placed
pub type Layout = layout.Layout
pub type Flaw = layout.Flaw
pub type BadLayout = layout.BadLayout
pub type View = view.View
pub type UnknownCode = view.UnknownCode
pub type BadRecords = view.BadRecords
pub type Survey = survey.Survey
pub type FieldSurvey = survey.FieldSurvey
pub type Tally = survey.Tally
pub type Batch = batch.Batch
pub type Write = batch.Write
pub type Obstacle = convert.Obstacle
pub type CantStore = convert.CantStore
pub type UnmatchedField = convert.UnmatchedField

pub fn unsigned(bits: Width) -> Kind {
  require bits < 64
  claim every value: Int { result.has(value) == (0 <= value < 1 << bits) }

  Kind { bits, is_signed: false }
}

pub fn signed(bits: Width) -> Kind {
  claim every value: Int {
    result.has(value) == (-(1 << (bits - 1)) <= value < 1 << (bits - 1))
  }

  Kind { bits, is_signed: true }
}
