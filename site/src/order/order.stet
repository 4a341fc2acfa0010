// The Order tab.
import browser
import icons { Icon }
import extra/data_table
import ../printout { PrintButton, Printout, RinseNote }
import ../rules/plan { Plan }
import ../store
import ../words
import ./lines { Line, Section }

pub view Order(plan: Plan) {
  fn download() {
    text = lines.to_csv(plan, store.currency) else return
    Files.download(File([text], "{words.file_name(store.exam.title)}-order.csv"))
  }

  <div class="lead">
    <p>"Whole bottles, jars and packs, less what's already in the store."</p>
    <button disabled={not plan.is_complete()} on.click={download()}>
      <Icon name={icons.download}/>"Download CSV"
    </button>
    <PrintButton/>
  </div>
  <Printout title="Order">
    for section in Section.all { <OrderSection plan={plan} section={section}/> }
    <p class="grand-total">
      <span>"Total"</span> " " <span>{words.money(plan.cost(), store.currency)}</span>
    </p>
  </Printout>
}

view OrderSection(plan: Plan, section: Section) {
  live rows = lines.of(plan, section)
  live columns = [
    data_table.column("name", "Item", cell_class: "wrap"),
    data_table.column("needed", "Needed", sortable: false, numeric: true),
    data_table.column("in_store", "In store", sortable: false, numeric: true),
    data_table.column("packs", "Order", sortable: false, numeric: true),
    data_table.column("price", "Price"),
    data_table.column("cost", "Cost"),
  ]
  live table =
    data_table.table(@rows, line => line.id, @columns, default_sort: "name", is_paged: false)

  if @rows.is_empty() { return }
  <section class="order {section.name}">
    <h3>
      <span>{section.title}</span> " "
      <span>{words.money(lines.subtotal(@rows), store.currency)}</span>
    </h3>
    <data_table.Table class="in-pane" table={@table} label={section.title}>
      view cell(line, field) {
        match field {
          "packs" => <Quantity line={line}/>
          "price" => "{words.money(line.price, store.currency)}"
          "cost" => "{words.money(line.cost, store.currency)}"
          else => "{@table.cell_text(line, field)}"
        }
      }
    </data_table.Table>
    if section == :stocks { <RinseNote plan={plan}/> }
  </section>
}

view Quantity(line: Line) {
  if line.packs == 0 {
    <span class="muted">"none"</span>
  } else {
    <span><b>"{line.packs}"</b> " × {line.pack}"</span>
  }
}
