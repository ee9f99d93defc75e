// The models, drawn as a network that's joined by their size differences.
import ../../src/network { Comparison, Network }
import ./chain_steps { links_along }
import ./map_arcs { Arc }
import ./map_layout { ColumnCount, Node }
import ./map_parts { Bib, ChainLine, LaneBand, LaneLabel, Legend, LinkLabel, LinkLine }
import ./warnings

var window_width = Window.size().0

task follow_window_width {
  loop {
    await Window.wait_for(["resize"])
    @window_width = Window.size().0
  }
}

// From 960 pixels, the map shares the window with the panel.
table columns_for(width: Int) -> ColumnCount {
  0..=519    => 3
  520..=679  => 4
  680..=959  => 5
  960..=1119 => 4
  else       => 6
}

pub view ShoeMap(network: Network, picked_id: Str, on.pick: Text) {
  var pointed_id: Text? = none
  live nodes = network.shoes.map(shoe => Node { id: shoe.model.id, standing: shoe.standing })
  live size_warnings = warnings.on_sizes(network)
  live drawn_links = map_arcs.worth_drawing(network.comparisons).map(going_up)
  live columns = columns_for(@window_width)
  live layout = map_layout.arrange(@nodes, @drawn_links, @columns)
  live arcs = map_arcs.trace_links(@drawn_links, @layout)
  live chain = chain_to_light(network, picked_id, @pointed_id)
  live lit_links =
    @chain else map_arcs.leading_from(@pointed_id else picked_id, network.comparisons)
  live lit_arcs = map_arcs.trace_links(@lit_links, @layout)
  live is_busy = network.comparisons.size > map_arcs.readable_link_count
  live labeled_arcs = if @lit_arcs.is_empty() { worth_labeling(@arcs, @is_busy) } else { @lit_arcs }

  <figure class="stack">
    <figcaption>
      <Legend scale={network.scale} is_thinned={@drawn_links.size < network.comparisons.size}/>
    </figcaption>
    <svg viewBox="0 0 {@layout.width} {@layout.height}" role="group" aria-label="Map of the models">
      for i, lane in @layout.lanes key i { <LaneBand lane={lane} width={@layout.width}/> }
      <g class="resting" class.faded={not @lit_arcs.is_empty()}>
        for arc in @arcs key ends(arc.link) { <LinkLine arc={arc}/> }
      </g>
      if @chain is none {
        <g class="lit">
          for arc in @lit_arcs key ends(arc.link) { <LinkLine arc={arc} is_lit={true}/> }
        </g>
      }
      for i, lane in @layout.lanes key i { <LaneLabel lane={lane}/> }
      for shoe in network.shoes key shoe.model.id {
        id = shoe.model.id
        <Bib
          shoe={shoe}
          scale={network.scale}
          place={@layout.places[id]}
          warning={@size_warnings.get(id)}
          is_picked={id == picked_id}
          is_on_chain={@chain is some(chain) and not is_left_out(id, chain)}
          is_faded={is_left_out(id, @lit_links)}
          on.click.prevent={on.pick(id)}
          on.pointerenter={@pointed_id = id}
          on.pointerleave={@pointed_id = none}
        />
      }
      if @chain is not none {
        <g class="lit">
          for arc in @lit_arcs key ends(arc.link) { <ChainLine arc={arc}/> }
        </g>
      }
      <g class.lit={not @lit_arcs.is_empty()}>
        for arc in @labeled_arcs key ends(arc.link) { <LinkLabel arc={arc}/> }
      </g>
    </svg>
  </figure>
}

fn ends(link: Comparison) -> Text { "{link.from} {link.to}" }

fn going_up(link: Comparison) -> Comparison {
  if link.difference < 0 { map_arcs.reversed(link) } else { link }
}

// On a busy map, a lone runner's link only gets its label while it's lit.
fn worth_labeling(arcs: [Arc], is_busy: Bool) -> List<Arc> {
  arcs.filter(arc => arc.label_at is not none and (arc.link.runners > 1 or not is_busy))
}

fn is_left_out(id: Str, lit: [Comparison]) -> Bool {
  not lit.is_empty() and lit.all(link => link.from != id and link.to != id)
}

// The picked model's chain is lit, unless another model is pointed at.
fn chain_to_light(network: Network, picked_id: Str, pointed_id: Text?) -> List<Comparison>? {
  if (pointed_id else picked_id) != picked_id { return none }
  shoe = try network.shoes.first_where(it => it.model.id == picked_id)
  if shoe.advice is :suggested(why) { links_along(why) } else { none }
}
