// One model's links in words, for a second opinion and for anyone who can't see the map.
import ../../src/network { Network }
import ./map_arcs
import ./wording

pub view LinkList(model_id: Str, network: Network) {
  live own_links = map_arcs.leading_from(model_id, network.comparisons)

  if not @own_links.is_empty() {
    <details>
      <summary>"Compared with {@own_links.size.with_noun("model", "models")}"</summary>
      <small class="muted">"These differences are in UK sizes."</small>
      <ul class="list link-list">
        for link in @own_links key link.to {
          other = network.shoes.first_where(it => it.model.id == link.to) else continue
          <li>
            <div>
              <span>
                if other.advice is :owned(_) { "From your " } else { "From the " }
                <a href="/?shoe={link.to}">{wording.title(other.model.details)}</a>
              </span>
              <small>
                "{wording.instruction(-link.difference)}, from {wording.runners(link.runners)}"
              </small>
            </div>
          </li>
        }
      </ul>
    </details>
  }
}
