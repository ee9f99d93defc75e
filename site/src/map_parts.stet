// The pieces that the map is drawn from.
import ../../share/sizes { Scale }
import ../../src/network { Shoe }
import ./map_arcs { Arc, Curve }
import ./map_layout { Lane, Point, bib_height, bib_width }
import ./warnings { Warning, WarningIcon, WarningShape }
import ./wording
import ./your_size

pub view LaneBand(lane: Lane, width: F64) {
  live lean = lane.standing?.lean else 0

  <rect
    class="lane"
    class.runs-small={@lean > 0}
    class.runs-large={@lean < 0}
    y={lane.top + 1.5}
    width={width}
    height={lane.height - 3.0}
    rx="8"
    fill-opacity={0.06 + 0.05 * F64(min(@lean.abs(), 4))}
  />
}

pub view LaneLabel(lane: Lane) {
  if lane.standing is some(standing) {
    if lane.starts_section {
      <text class="heading" x="10" y={lane.top - 10.0}>
        "A separate group, linked only to each other"
      </text>
    }
    <text class="lane-label" x="10" y={lane.top + 20.0}>{wording.lean(standing.lean)}</text>
  } else {
    if lane.starts_section {
      <text class="heading" x="10" y={lane.top - 10.0}>
        "Worn one of these? Your fit could link it up"
      </text>
    }
    <text class="lane-label" x="10" y={lane.top + 20.0}>"Not compared yet"</text>
  }
}

// A model's card, which is drawn as a race bib.
pub view Bib(
  shoe: Shoe,
  scale: Scale?,
  place: Point,
  warning: Warning?,
  is_picked: Bool,
  is_on_chain: Bool,
  is_faded: Bool,
  ...a,
) {
  live details = shoe.model.details
  live name = in_two_lines(@details.name)
  live spoken_warning = warning.map(it => ", {it.in_brief()}") else ""

  <g transform="translate({place.x} {place.y})">
    <a
      class="bib"
      class.owned={shoe.advice is :owned(_)}
      class.unconnected={shoe.advice is :unconnected}
      class.on-chain={is_on_chain}
      class.faded={is_faded}
      href="/?shoe={shoe.model.id}"
      aria-label="{wording.title(@details)}: {spoken(shoe, scale)}{@spoken_warning}"
      aria-current={if is_picked { "true" }}
      ...
    >
      <rect
        x={-bib_width / 2.0}
        y={-bib_height / 2.0}
        width={bib_width}
        height={bib_height}
        rx="7"
      />
      <circle cx="-46" cy="-28" r="2"/>
      <circle cx="46" cy="-28" r="2"/>
      <text class="maker" y="-22">{shortened(@details.brand, 12)}</text>
      <text class="size" y={if @name.1 is none { 6 } else { 2 }}>
        {your_size.of(shoe).map(size => wording.size(size.get(scale))) else "?"}
      </text>
      if warning is some(kind) {
        <g transform="translate(50 -33)"><WarningShape warning={kind}/></g>
      }
      if @name.1 is some(second_line) {
        <text class="name" y="17">{@name.0}</text>
        <text class="name" y="29">{second_line}</text>
      } else {
        <text class="name" y="25">{@name.0}</text>
      }
    </a>
  </g>
}

fn spoken(shoe: Shoe, scale: Scale?) -> Text {
  given = your_size.given(shoe, scale) else return "no suggestion"
  "{given.verb().lower_ascii()} {given.instead else wording.size(given.number)}"
}

const line_length = 15

// A drawing doesn't wrap its own text.
fn in_two_lines(name: Str) -> (Text, Text?) {
  words = name.words().list()
  var count = words.size
  while count > 1 and words[..count].join(" ").char_count() > line_length { count -= 1 }
  first = shortened(words[..count].join(" "), line_length)
  (first, if count < words.size { shortened(words[count..].join(" "), line_length) } else { none })
}

// The end of a name is kept, since that's where its version is.
fn shortened(name: Str, length: Int) -> Text {
  letters = name.chars.map(letter => "{letter}")
  if letters.size <= length { return name }
  "{letters[..length - 4].join("").trim()}…{letters[letters.size - 3..].join("")}"
}

expect in_two_lines("Équipe 12") == ("Équipe 12", none)
expect in_two_lines("Fresh Foam 1080 v13") == ("Fresh Foam 1080", "v13")

expect in_two_lines("Supercompetition Trainer Gore-Tex v12")
  == ("Supercompet…ion", "Trainer Gor…v12")

pub view LinkLine(arc: Arc, is_lit: Bool = false) {
  <path class="line" d={path_of(arc.curve)} stroke-width={thickness(arc, is_lit)}/>
}

// This is drawn over the bibs, so it's seen to cross any that are in its way. It has a dot on the
// edge of each of the two that it joins.
pub view ChainLine(arc: Arc) {
  live curve = arc.curve.edge_to_edge()
  live width = thickness(arc, is_lit: true)

  <g class="chain-link">
    <path class="casing" d={path_of(@curve)} stroke-width={@width + 4.0}/>
    <path class="line" d={path_of(@curve)} stroke-width={@width}/>
    <circle cx={@curve.start.x} cy={@curve.start.y} r="5.5"/>
    <circle cx={@curve.end.x} cy={@curve.end.y} r="5.5"/>
  </g>
}

fn path_of(curve: Curve) -> Text {
  Curve { start, control, end } = curve
  "M {start.x} {start.y} Q {control.x} {control.y} {end.x} {end.y}"
}

fn thickness(arc: Arc, is_lit: Bool) -> F64 {
  F64(min(arc.link.runners, 6)) + if is_lit { 2.0 } else { 0.5 }
}

// The label points the way in which its difference is to be read.
pub view LinkLabel(arc: Arc) {
  live along = arc.label_at else 0.5
  live place = arc.curve.at(@along)

  <g class="difference" transform="translate({@place.x} {@place.y})" aria-hidden="true">
    if arc.link.difference == 0 {
      <circle r="8"/>
      <text y="3.5">"="</text>
    } else {
      <path
        d="M 18 0 L 8 9 A 12 12 0 1 1 8 -9 Z"
        transform="rotate({arc.curve.degrees_at(@along)})"
      />
      <text y="3.5">{wording.signed(arc.link.difference)}</text>
    }
  </g>
}

pub view Legend(scale: Scale?, is_thinned: Bool) {
  <ul class="legend">
    <li class="units">
      if scale is some(:uk) {
        "All sizes and differences are in "<strong>"UK"</strong>"."
      } else {
        if scale is some(chosen) { "Cards are in "<strong>{chosen.title()}</strong>" sizes. " }
        "Differences, and how models run, are in UK sizes."
      }
    </li>
    <li><span class="swatch owned"></span>"Your pairs"</li>
    <li><span class="swatch"></span>"Suggested for you"</li>
    <li><WarningIcon warning={:club_says_bigger}/>"The club points to another size"</li>
    <li><WarningIcon warning={:one_runner}/>"A size that rests on one runner"</li>
    <li><span class="swatch stroke"></span>"A size difference, thicker with more runners"</li>
    if is_thinned {
      <li>"Only each model's strongest links are drawn. Point at one to see the rest."</li>
    }
  </ul>
}
