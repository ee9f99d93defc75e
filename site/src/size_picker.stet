// A grid of sizes to choose from, as a shoe shop has.
import editing { Draft }
import ../../share/sizes { PrintedSize, Scale }

pub view SizePicker(edit size: Draft<PrintedSize>) {
  <fieldset>
    <legend>"Which scale is on the shoe?"</legend>
    <div class="sizes scales">
      for scale in Scale.all {
        <label>
          <input type="radio" value={scale.name} checked={edit @size.scale}/>
          {scale.title()}
        </label>
      }
    </div>
  </fieldset>
  <fieldset>
    <legend>"Which size fits you?"</legend>
    <div class="sizes">
      for choice in sizes.smallest..=sizes.largest {
        <label>
          <input type="radio" value={choice} checked={edit @size.number}/>
          {sizes.text(choice)}
        </label>
      }
    </div>
  </fieldset>
}
