// Every model that the club lists, as a table.
import fields
import icons { Icon }
import extra/data_table { DataTable }
import ../../src/account
import ../../src/models { ListedModel }
import ./layout { Shell }
import ./model_forms { ModelButtons, NewModelDialog }
import ./wording

data ModelRow { id: Text, title: Text, category: Text }

ModelRow is fields.Fields

fn row_for(model: ListedModel) -> ModelRow {
  ModelRow {
    id: model.id,
    title: wording.title(model.details),
    category: wording.category_label(model.details.category),
  }
}

fn columns_for(is_moderator: Bool) -> List<data_table.Column> {
  var columns: List<data_table.Column> = [
    data_table.column("title", "Model"),
    data_table.column("category", "Type", filter: true),
  ]

  if is_moderator {
    columns.push(data_table.actions_column("Changes", width: 96))
  }

  columns
}

view ModelsScreen() at "/models" in Shell {
  live listed = await Server.models.list()
  live is_moderator = await Server.account.is_moderator()
  live columns = columns_for(@is_moderator)
  live table =
    data_table.table(@listed.map(row_for), row => row.id, @columns, default_sort: "title")
  var is_adding = false

  <title>"Models"</title>
  <header>
    <hgroup>
      <h1>"Models"</h1><p>"The club lists {@listed.size.with_noun("model", "models")}."</p>
    </hgroup>
    if @is_moderator {
      <button class="primary" on.click={@is_adding = true}>
        <Icon name={icons.plus}/>"List a model"
      </button>
    }
  </header>
  <DataTable table={@table} label="Models" empty="No models have been listed yet.">
    view cell(row, field) {
      if field != "actions" {
        {@table.cell_text(row, field)}
      } else if @listed.first_where(it => it.id == row.id) is some(model) {
        <ModelButtons model={model}/>
      }
    }
  </DataTable>
  if @is_adding { <NewModelDialog on.close={@is_adding = false}/> }
}
