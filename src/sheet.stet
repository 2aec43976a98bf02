// Writes the table of a stand or of a sale as a sheet.
import csv

// A table that can be written as a sheet, with a line for each row.
pub trait AsSheet {
  type Row
  const headings: List<Text>
  sheet_rows(self) -> [Self.Row] uses nothing

  // Whether the cells read back as the row's figures.
  spec is_line_for(self, cells: [Text], row: Self.Row) -> Bool

  cells_of(self, row: Self.Row) -> List<Text> uses nothing
    claim @is_line_for(result, row)
}

// A sheet for people keeps a spreadsheet from running a species' name as a formula.
pub fn sheet_of<Table: AsSheet>(found: Table) -> csv.Writer {
  // Under its headings, it has a line for each row, in order.
  spec rows = found.sheet_rows()
  claim csv.Writer.write_row.calls.size == rows.size + 1
  claim before csv.Writer.write_row(_, cells) {
    line = csv.Writer.write_row.calls.size
    if line == 0 {
      cells == Table.headings
    } else {
      line <= rows.size and found.is_line_for(cells, rows[line - 1])
    }
  }

  var sheet = csv.Writer.for_people(',', [:words])
  sheet.write_row(Table.headings)
  for row in found.sheet_rows() { sheet.write_row(found.cells_of(row)) }

  sheet
}
