// The pieces of ground that the reports judge.
import ./arm { Arm, Span }
import ./fields { Field }

// The ground below one span, within one wedge.
pub data Patch { wedge: Int, span: Span }

// Clockwise, and in each wedge from the well outward.
pub fn patches_of(field: Field, arm: Arm) -> List<Patch> {
  field.wedges().flat_map(wedge => arm.spans.map(span => Patch { wedge, span }))
}

// How a report names a patch.
pub data Label { field: Text, wedge: Text, span: Text }

pub fn Patch.label(self, field: Field) -> Label {
  Label { field: field.name, wedge: field.wedge_label(@wedge), span: @span.label() }
}

pub fn Label.cells(self) -> List<Text> { [@field, @wedge, @span] }
