// A member's size in one model, whether they're given it, and the scales in which they're shown it.
import ../../share/sizes { InEachScale, Scale, ShoeSize }
import ../../src/network { Shoe }
import ./wording

// The size that they reported or are suggested, if there is either. It may be outside 1 to 18.
pub fn of(shoe: Shoe) -> InEachScale? {
  label = shoe.model.details.label
  match shoe.advice {
    :owned(reported) => sizes.in_each_scale(reported.in_uk(label), label)
    :suggested(why) => why.size
    :unconnected => none
  }
}

// `number` is in the member's scale. If that has no such size, `instead` has it in the others.
pub data Given { is_owned: Bool, number: ShoeSize?, instead: Text? }

// A member is given a size in a model if any scale that they're shown has one. Every screen goes by
// this.
pub fn given(shoe: Shoe, scale: Scale?) -> Given? {
  (size, is_owned) = (try of(shoe), shoe.advice is :owned(_))
  if size.get(scale) is some(number) { return Given { is_owned, number, instead: none } }
  if other_scales(scale).all(other => size.get(other) is none) { return none }
  Given { is_owned, number: none, instead: in_other_scales(size, scale) }
}

pub fn Given.verb(self) -> Str {
  if @is_owned { "You wear" } else { "Try" }
}

// A number that has no scale isn't converted.
fn other_scales(scale: Scale?) -> List<Scale> {
  if scale is none { [] } else { Scale.all.filter(other => other != scale) }
}

// As in "UK 8½ · US men's 9½".
pub fn in_other_scales(size: InEachScale, scale: Scale?) -> Text {
  other_scales(scale).map(other => wording.named_size(size.get(other), other)).join(" · ")
}
