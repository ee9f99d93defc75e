// A model's label, which says "assumed" if no moderator has set it.
import ../../share/sizes { Label }
import ./wording

pub view LabelText(label: Label?) {
  <span>
    {wording.label(label)}
    if label is none { " " <span class="badge">"assumed"</span> }
  </span>
}
