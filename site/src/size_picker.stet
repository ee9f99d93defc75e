// A grid of sizes to choose from, as a shoe shop has.
import ../../share/sizes { Scale, ShoeSize }

pub view SizePicker(number: ShoeSize?, scale: Scale, on.number: ShoeSize, on.scale: Scale) {
  <fieldset>
    <legend>"Which scale is on the shoe?"</legend>
    <div class="sizes scales">
      for choice in Scale.all {
        <label>
          <input
            type="radio"
            name="scale"
            value={choice.name}
            checked={choice == scale}
            on.change={on.scale(choice)}
          />
          {choice.title()}
        </label>
      }
    </div>
  </fieldset>
  <fieldset>
    <legend>"Which size fits you?"</legend>
    <div class="sizes">
      for choice in sizes.smallest..=sizes.largest {
        <label>
          <input
            type="radio"
            name="number"
            value={choice}
            checked={number == ShoeSize(choice)}
            on.change={on.number(ShoeSize(choice))}
          />
          {sizes.text(choice)}
        </label>
      }
    </div>
  </fieldset>
}
