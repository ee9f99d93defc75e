// Sizes and the differences between them are counted in half sizes, so 19 is a size 9½.
import json { Json }

pub const smallest = 2
pub const largest = 36

pub type ShoeSize = Int where smallest <= it <= largest, "Choose a size from 1 to 18."

// Writes a number of half sizes as a shoe box would, with no sign.
pub fn text(halves: Int) -> Text {
  whole = halves.abs() / 2
  if halves % 2 == 0 { "{whole}" } else if whole == 0 { "½" } else { "{whole}½" }
}

expect [0, 1, 2, 19, 20, -1, -3].map(text) == ["0", "½", "1", "9½", "10", "½", "1½"]

// ## Scales

pub type Scale = uk | us_men | us_women

pub table Scale.title(self) -> Str {
  :uk       => "UK"
  :us_men   => "US men's"
  :us_women => "US women's"
}

// A size as it's printed on a shoe. Its fields are read-only so that a form holds it whole, and
// never merges a number from one device with a scale from another.
pub type PrintedSize { pub readonly number: ShoeSize, pub readonly scale: Scale }

pub PrintedSize is Json

pub fn PrintedSize.new(number: ShoeSize, scale: Scale) -> PrintedSize {
  PrintedSize { number, scale }
}

// The size that a member gave for a pair. One from before there were scales has none, until its
// member first chooses theirs.
pub data FitSize { number: ShoeSize, scale: Scale? }

pub fn FitSize.printed(self) -> PrintedSize? { PrintedSize { number: @number, scale: try @scale } }

// As in "US men's 8½".
pub fn FitSize.in_words(self) -> Text {
  if @scale is some(scale) { "{scale.title()} {text(@number)}" } else { text(@number) }
}

// ## Labels

pub const largest_offset = 6

pub type Offset = Int where 0 <= it <= largest_offset, "Choose from 0 to 3 sizes."

// How far a model's US men's and US women's sizes are above its UK size.
pub data Label { men: Offset = 2, women: Offset = 4 }

// A model's label is none until a moderator sets it.
pub fn or_assumed(label: Label?) -> Label { label else Label {} }

pub fn Label.above_uk(self, scale: Scale) -> Offset {
  match scale {
    :uk => 0
    :us_men => @men
    :us_women => @women
  }
}

// A small US size comes to less than UK 1, and still counts.
pub type UkSize = Int where smallest - largest_offset <= it <= largest

pub fn FitSize.in_uk(self, label: Label?) -> UkSize {
  claim result
    == @number - match @scale {
      some(:uk) | none => 0
      some(:us_men) => label?.men else (2 * 1)
      some(:us_women) => label?.women else (2 * 2)
    }

  Int(@number) - Int(or_assumed(label).above_uk(@scale else :uk))
}

// One size of one model. It's none in a scale where it would be outside 1 to 18.
pub data InEachScale { uk: ShoeSize?, us_men: ShoeSize?, us_women: ShoeSize? }

pub fn in_each_scale(uk: Int, label: Label?) -> InEachScale {
  claim converts(result, uk, label)

  offsets = or_assumed(label)
  InEachScale {
    uk: ShoeSize.of(uk),
    us_men: ShoeSize.of(uk + offsets.men),
    us_women: ShoeSize.of(uk + offsets.women),
  }
}

// Someone who has no scale is given the UK number.
pub fn InEachScale.get(self, scale: Scale?) -> ShoeSize? {
  match scale else :uk {
    :uk => @uk
    :us_men => @us_men
    :us_women => @us_women
  }
}

// Whatever a moderator does to the label, a pair reads as it was entered in its own scale.
pub proof fn reads_back(size: FitSize, label: Label?) {
  claim in_each_scale(size.in_uk(label), label).get(size.scale) == size.number
}

// ## What the claims mean

pub spec fn converts(size: InEachScale, uk: Int, label: Label?) -> Bool {
  is_size_for(size.uk, uk)
    and is_size_for(size.us_men, uk + (label?.men else (2 * 1)))
    and is_size_for(size.us_women, uk + (label?.women else (2 * 2)))
}

// A size is withheld when, and only when, it's outside 1 to 18.
pub spec fn is_size_for(size: ShoeSize?, halves: Int) -> Bool {
  if 2 * 1 <= halves <= 2 * 18 { size is some(given) and given == halves } else { size is none }
}
