// The cutting list, to take to the shelf.
import fields
import extra/data_table { column }
import widgets/dialog
import ./cutting { Checked, Cut, cuts_for }
import ./mm
import ./shelf { Shelf }
import ./workshop

pub data CutRow { sheet: Text, heels: Int, soles: Int, full: Int, tickets: Text, is_stocked: Bool }
pub CutRow is fields.Fields

pub view CuttingDialog(tickets: [Checked], on.close) {
  live rows = cuts_for(tickets).map(cut => row_for(cut, workshop.stock))
  live columns = [
    column("sheet", "Sheet", sortable: false, cell_class: "wrap"),
    column("heels", "Heels", width: 88, numeric: true),
    column("soles", "Half soles", width: 112, numeric: true),
    column("full", "Full soles", width: 112, numeric: true),
    column("tickets", "Tickets", sortable: false, cell_class: "wrap"),
  ]
  live table = data_table.table(@rows, row => row.sheet, @columns, is_paged: false)

  <dialog.Dialog class="cutting" aria-label="What to cut" on.close={on.close()}>
    <div class="stack">
      <h2>"What to cut"</h2>
      <p class="muted">
        "Only the tickets that are ready are counted, with a piece for each shoe."
      </p>
      <data_table.Table table={@table} label="Pieces to cut" empty="There's nothing to cut yet.">
        view cell(row, field) {
          "{@table.cell_text(row, field)} "
          if field == "sheet" and not row.is_stocked {
            <span class="badge warning">"not on the shelf"</span>
          }
        }
      </data_table.Table>
      <div class="row">
        <button class="end" on.click={Window.print()}>"Print"</button>
        <button autofocus on.click={on.close()}>"Close"</button>
      </div>
    </div>
  </dialog.Dialog>
}

fn row_for(cut: Cut, stock: Shelf) -> CutRow {
  CutRow {
    sheet: "{cut.material?.label else "Any sheet"}, {mm.plain(cut.thickness)} mm",
    heels: cut.pieces.count(part => part == :heel),
    soles: cut.pieces.count(part => part == :sole),
    full: cut.pieces.count(part => part == :full),
    tickets: cut.tickets.join(", "),
    is_stocked: stock.has_sheet(cut.material, cut.thickness),
  }
}
