import extra/data_table
import ../circus
import ../cutting_list
import ../rules/cutting { pieces_to_cut }
import ../rules/length { meters_in }

const columns = [
  data_table.column("part", "Piece", sortable: false),
  data_table.column("centimeters", "Length", sortable: false),
  data_table.column("count", "Count", sortable: false),
]

pub view CuttingList() {
  live rows = pieces_to_cut(circus.show.model.rig)
  live one_page = data_table.Query { page_size: @rows.size }
  live table =
    data_table.table(@rows, row => "{row.part.name} {row.centimeters}", columns, @one_page)

  // Taking the focus brings it into view on a phone.
  <section class="cutting" tabindex="-1" autofocus>
    <h2>"Cutting list"</h2>
    <p>"Choose a row to light its pieces."</p>
    <data_table.Table table={@table} label="Pieces to cut" cards={false}>
      view cell(row, field) {
        length = "{meters_in(row.centimeters).to_fixed(2)} m"
        match field {
          "part" => <button
            class="plain row-link"
            aria-label="{row.part.title}, {length}"
            aria-current={cutting_list.is_chosen(row)}
            on.click={cutting_list.choose(row)}
          >
            {row.part.title}
          </button>
          "centimeters" => "{length}"
          else => "{row.count}"
        }
      }
    </data_table.Table>
  </section>
}
