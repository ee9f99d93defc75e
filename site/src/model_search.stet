// A field for picking a model by typing some of its title.
import locale
import text_search
import widgets/combobox { Combobox }
import ../../src/models { ListedModel }
import ./wording

const max_options = 100

pub view ModelSearch(label: Str, models: List<ListedModel>, on.pick: ListedModel) {
  var typed = ""
  live options = matching(models, @typed)

  <div>
    <Combobox
      aria-label={label}
      style.width="100%"
      placeholder="Search by brand or model"
      text={@typed}
      options={@options}
      mode={:auto_highlight}
      on.input={@typed = value}
      on.pick={
        @typed = ""
        on.pick(value)
      }
    >
      view row(model) { {wording.title(model.details)} }
    </Combobox>
  </div>
}

fn matching(models: [ListedModel], typed: Str) -> List<ListedModel> {
  words = typed.words().list()
  var found = models.filter(model => {
    words.all(word => text_search.contains(wording.title(model.details), word))
  })

  locale.sort_by(edit found, model => wording.title(model.details))
  found.truncate(max_options)
  found
}
