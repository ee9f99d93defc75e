// Every model that the club lists, as a table.
import fields
import icons { Icon }
import extra/data_table { DataTable }
import ../../share/sizes { Scale, ShoeSize }
import ../../src/account
import ../../src/network { Shoe }
import ./label_text { LabelText }
import ./layout { Shell }
import ./model_forms { CorrectionDialog, ModelMenu, NewModelDialog }
import ./request_lists { OwnRequests, WaitingRequests }
import ./scale_choice { ScaleReminder }
import ./warnings { Warning, WarningIcon }
import ./wording
import ./your_size

// What the table sorts and searches by.
data ModelRow {
  id: Text,
  title: Text,
  category: Text,
  label: Text,
  lean: Int?,
  runners: Int,
  size: ShoeSize?,
}

ModelRow is fields.Fields

fn row_for(shoe: Shoe, scale: Scale?) -> ModelRow {
  ModelRow {
    id: shoe.model.id,
    title: wording.title(shoe.model.details),
    category: wording.category_label(shoe.model.details.category),
    label: wording.label(shoe.model.details.label),
    lean: shoe.standing?.lean,
    runners: shoe.runners,
    size: your_size.of(shoe)?.get(scale),
  }
}

fn columns_for(is_moderator: Bool, scale: Scale?) -> List<data_table.Column> {
  size_heading = scale.map(it => "Your {it.title()} size") else "Your size"
  var columns: List<data_table.Column> = [
    data_table.column("title", "Model"),
    data_table.column("category", "Type", filter: true),
    data_table.column("runners", "Runners", searchable: false),
    data_table.column("lean", "How it runs", searchable: false),
    data_table.column("size", size_heading, cell_class: "wrap", searchable: false),
    data_table.column("label", "Label, above UK", cell_class: "wrap", searchable: false),
  ]

  if is_moderator {
    columns.push(data_table.actions_column("Changes", width: 96))
  }

  columns
}

view ModelsScreen() at "/models" in Shell {
  live overview = await Server.network.overview()
  live is_moderator = await Server.account.is_moderator()
  live shoes = @overview.shoes
  live size_warnings = warnings.on_sizes(@overview)
  live rows = @shoes.map(shoe => row_for(shoe, @overview.scale))
  live columns = columns_for(@is_moderator, @overview.scale)
  live table = data_table.table(@rows, row => row.id, @columns, default_sort: "title")
  var is_adding = false
  var correcting_id: Text? = none

  <title>"Models"</title>
  <header>
    <hgroup>
      <h1>"Models"</h1>
      <p>"The club lists {@shoes.size.with_noun("model", "models")}."</p>
    </hgroup>
    <button class="primary" on.click={@is_adding = true}>
      <Icon name={icons.plus}/>
      if @is_moderator { "List a model" } else { "Ask for a model" }
    </button>
  </header>
  <ScaleReminder network={@overview}/>
  if @is_moderator { <WaitingRequests/> }
  <OwnRequests/>
  <DataTable table={@table} label="Models" empty="No models have been listed yet.">
    view cell(row, field) {
      shoe = @shoes.first_where(it => it.model.id == row.id) else return
      match field {
        "title" => <a href="/?shoe={row.id}">{row.title}</a>
        "lean" => <LeanCell shoe={shoe}/>
        "size" => <SizeCell
          shoe={shoe}
          scale={@overview.scale}
          warning={@size_warnings.get(row.id)}
        />
        "label" => <LabelText label={shoe.model.details.label}/>
        "actions" => <ModelMenu
          model={shoe.model}
          is_worn={shoe.runners > 0}
          on.correct={@correcting_id = row.id}
        />
        else => "{@table.cell_text(row, field)}"
      }
    }
  </DataTable>
  if @is_adding {
    <NewModelDialog is_moderator={@is_moderator} on.close={@is_adding = false}/>
  }

  // This isn't in its model's row, which someone else's change can push off the page.
  if @shoes.first_where(it => it.model.id == @correcting_id) is some(shoe) {
    <CorrectionDialog key={shoe.model.id} model={shoe.model} on.close={@correcting_id = none}/>
  }
}

view LeanCell(shoe: Shoe) {
  if shoe.standing is some(standing) {
    <span class="badge" class.runs-small={standing.lean > 0} class.runs-large={standing.lean < 0}>
      {wording.standing(standing)}
    </span>
  } else {
    <span class="muted">"Not compared yet"</span>
  }
}

view SizeCell(shoe: Shoe, scale: Scale?, warning: Warning?) {
  if your_size.given(shoe, scale) is some(given) {
    <div>
      <span>
        "{given.verb()} "
        <strong>{wording.size(given.number)}</strong>
        if given.instead is some(others) { " ({others})" }
      </span>
      if warning is some(kind) {
        <small class="size-warning"><WarningIcon warning={kind}/>" {kind.in_brief()}"</small>
      }
    </div>
  } else {
    <span class="muted">"No suggestion"</span>
  }
}
