// A bag or a stroller, as the kiosk measured it.
import ./measures { Centimeters, Weight }
import ./tokens { is_token }

// The kiosk chooses each bag's label, and uses it again to reweigh that bag.
pub type Label = Text where is_token(it, 20)

pub type Kind = bag | stroller

pub data Bag {
  label: Label,
  kind: Kind,
  weight: Weight,
  length: Centimeters,
  width: Centimeters,
  height: Centimeters,
}

pub spec fn has_distinct_labels(bags: [Bag]) -> Bool { bags.all_distinct(bag => bag.label) }

pub fn Bag.total_cm(self) -> Int { @length + @width + @height }
