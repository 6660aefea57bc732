// A table that's printed with its words whole, wherever the sheet has room for them.
import fields
import extra/data_table { Column }
import ../rules/fitting { Fit, Piece }

// Each printed list has one right order, so no column sorts.
pub fn column(field: Str, label: Str, width: data_table.Width? = none) -> Column {
  data_table.column(field, label, sortable: false, width: width)
}

pub view Sheet<T: fields.Fields + Owned + Copy>(
  id: HtmlName,
  label: Str,
  table: data_table.table<T>,
) {
  live fit = Fit(table.visible_columns.map(column => {
    table.records.map(record => table.cell_text(record, column.field)) + [column.label]
  }))

  <div id={id} class="sheet">
    <data_table.Table table={table} label={label} cards={false}>
      view cell(record, field) {
        text = table.cell_text(record, field)
        pieces = @fit.pieces(text)

        // Thousands of rows may be printed, and most cells need no more than their text.
        if pieces.all(piece => piece.setting == :plain) {
          "{text}"
        } else {
          <Pieces pieces={pieces}/>
        }
      }
    </data_table.Table>
  </div>
}

view Pieces(pieces: [Piece]) {
  for at, piece in pieces key at {
    match piece.setting {
      :plain => "{piece.text}"
      :whole(percent) => {
        <span class="whole" style.--percent={percent}>{piece.text}</span><wbr/>
      }
      :broken => { <span class="broken">{piece.text}</span><wbr/> }
    }
  }
}
