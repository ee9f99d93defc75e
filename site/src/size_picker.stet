// A grid of sizes to choose from, as a shoe shop has.
import editing { Draft }
import ../../share/sizes { ShoeSize }

pub view SizePicker(edit size: Draft<ShoeSize>) {
  <fieldset>
    <legend>"Which size fits you?"</legend>
    <div class="sizes">
      for choice in sizes.smallest..=sizes.largest {
        <label>
          <input type="radio" value={choice} checked={edit @size}/>
          {sizes.text(choice)}
        </label>
      }
    </div>
    <small class="muted">
      "US or UK, men's or women's: use the same scale for all your pairs."
    </small>
  </fieldset>
}
