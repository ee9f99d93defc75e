// Every model that the club lists, as a table.
import fields
import icons { Icon }
import extra/data_table { DataTable }
import ../../src/account
import ../../src/models { ListedModel }
import ./layout { Shell }
import ./model_forms { NewModelDialog }
import ./wording

data ModelRow { id: Text, title: Text, category: Text }

ModelRow is fields.Fields

fn row_for(model: ListedModel) -> ModelRow {
  ModelRow {
    id: model.id,
    title: wording.title(model.details),
    category: wording.category_label(model.details.category),
  }
}

view ModelsScreen() at "/" in Shell {
  live listed = await Server.models.list()
  live is_moderator = await Server.account.is_moderator()
  live columns = [
    data_table.column("title", "Model"),
    data_table.column("category", "Type", filter: true),
  ]
  live table =
    data_table.table(@listed.map(row_for), row => row.id, @columns, default_sort: "title")
  var is_adding = false

  <title>"Models"</title>
  <header>
    <hgroup>
      <h1>"Models"</h1><p>"The club lists {@listed.size.with_noun("model", "models")}."</p>
    </hgroup>
    if @is_moderator {
      <button class="primary" on.click={@is_adding = true}>
        <Icon name={icons.plus}/>"List a model"
      </button>
    }
  </header>
  <DataTable table={@table} label="Models" empty="No models have been listed yet."/>
  if @is_adding { <NewModelDialog on.close={@is_adding = false}/> }
}
