// A member's size in one model, and the scales in which they're shown it.
import ../../share/sizes { InEachScale, Scale }
import ../../src/network { Shoe }
import ./wording

// The size that they reported or are suggested, if there is either.
pub fn of(shoe: Shoe) -> InEachScale? {
  label = shoe.model.details.label
  match shoe.advice {
    :owned(reported) => sizes.in_each_scale(reported.in_uk(label), label)
    :suggested(why) => why.size
    :unconnected => none
  }
}

// A number that has no scale isn't converted.
fn other_scales(scale: Scale?) -> List<Scale> {
  if scale is none { [] } else { Scale.all.filter(other => other != scale) }
}

pub fn is_given(size: InEachScale, scale: Scale?) -> Bool {
  size.get(scale) is not none or other_scales(scale).any(other => size.get(other) is not none)
}

// As in "UK 8½ · US men's 9½".
pub fn in_other_scales(size: InEachScale, scale: Scale?) -> Text {
  other_scales(scale).map(other => wording.named_size(size.get(other), other)).join(" · ")
}
