// A CSV file that's being written, with a proof that a reader will get back the rows it was given.
import csv
import system

// `rows` is all that has been added, and `sent` is the text that has been passed on by `flush`.
pub type Sheet {
  out: csv.Writer,
  pub readonly rows: ProofOnly<List<List<Text>>>,
  pub readonly sent: ProofOnly<List<u8>>,
}
  claim is_ready(@out)
  claim csv.has_valid_row_sizes(@rows)
  claim csv.is_written_table(@sent + @out.pending_text(), @rows, ',', true)

spec fn is_ready(out: csv.Writer) -> Bool {
  out.escapes_formulas() and out.separator_byte() == ',' and out.is_between_rows()
}

// Says that the text is valid CSV with just these rows, apart from any ' that's before a formula.
pub spec fn reads_as(text: [u8], rows: [List<Text>]) -> Bool {
  found = csv.table_of(text, ',')
  csv.is_table(text, ',', system.no_limit) and found.size == rows.size and every at, row in rows {
    found[at].size == row.size
      and every column, cell in row { csv.reads_back_as(found[at][column], cell, true) }
  }
}

// The cells include the service's messages, which a spreadsheet mustn't run as formulas.
pub fn Sheet.new() -> Sheet {
  claim result.rows == [] and result.sent == []

  Sheet {
    out: csv.Writer.for_people(',', line_ending: :lf),
    rows: proof_only([]),
    sent: proof_only([]),
  }
}

pub fn Sheet.add_row(edit self, cells: [Text]) {
  require not cells.is_empty()
  claim @rows == old @rows + [cells] and @sent == old @sent

  spec before = @sent + @out.pending_text()
  spec count = @rows.size
  @out.write_row(cells)
  @rows = proof_only(@rows + [cells])
  proof csv.written_table_grows(@sent + @out.pending_text(), before, @rows, count, @out)
}

pub spec fn as_row(cells: [Str]) -> List<Text> { cells.map(cell => Text(cell)) }

// Like `add_row`, but a cell that needs quotes doesn't put the ones before it in quotes too. The
// cells are borrowed, since there may be millions of rows.
pub fn Sheet.add_cells(edit self, cells: [Str]) {
  require not cells.is_empty()
  claim @rows == old @rows + [as_row(cells)] and @sent == old @sent

  spec start = @out.pending_text()
  spec count = @rows.size
  write_cells(edit @out, cells)
  @rows = proof_only(@rows + [as_row(cells)])
  proof csv.written_table_grows(@sent + @out.pending_text(), @sent + start, @rows, count, @out)
}

fn write_cells(edit out: csv.Writer, cells: [Str]) {
  proved require is_ready(out) and not cells.is_empty()
  claim is_ready(out)
    and csv.appends_row(out.pending_text(), (old out).pending_text(), as_row(cells), out)

  spec start = out.pending_text()
  for at, cell in cells {
    spec before = out
    out.write_cell(cell)
    proof csv.started_row_grows(out, before, start, as_row(cells), at)
  }

  proof csv.started_row_ends(out, start, as_row(cells))
  out.end_row()
}

// A claim can't name the calls of a callback, so they go through here.
fn send<E>(text: Str, add: fn([u8]) fails E) { add(text) }

// Passes on the text of the rows that were added since the last call.
pub fn Sheet.flush<E>(edit self, add: fn([u8]) fails E) {
  claim @rows == old @rows
  claim if succeeds { reads_as(@sent, @rows) }
  claim send.calls.size <= 1 except [add]
  claim if succeeds {
    any send(text, _) returned _ { @sent == old @sent + text.bytes }
  } except [add]

  proof csv.written_table_reads_back(@sent + @out.pending_text(), @rows, ',', true)
  text = @out.take_text()
  @sent = proof_only(@sent + text.bytes)
  send(text, add)
}

pub fn Sheet.into_text(take self) -> Text {
  proved require @sent == []
  claim reads_as(result, old @rows)

  proof csv.written_table_reads_back(@out.pending_text(), @rows, ',', true)
  var out = take @out
  out.take_text()
}
