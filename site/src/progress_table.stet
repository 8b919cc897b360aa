// A row for each trainee's page, with those that need the most at the top.
import fields
import extra/data_table
import ../../share/gaps { Gaps }
import ../../src/progress { PageProgress }

data Row {
  id: Text,
  name: Text,
  watch: Text,
  notes_needed: Int,
  needs: Text,
  approved: Int,
  waiting: Int,
  written: Int,
}

Row is fields.Fields

fn Row.new(page: PageProgress) -> Row {
  Row {
    id: page.trainee.id,
    name: page.trainee.name,
    watch: page.trainee.watch,
    notes_needed: page.gaps.notes_needed(),
    needs: describe(page.gaps),
    approved: page.approved,
    waiting: page.waiting,
    written: page.written,
  }
}

fn describe(gaps: Gaps) -> Text {
  match (gaps.notes_needed(), gaps.own_watch, gaps.other_watch) {
    (0, _, _) => "Ready"
    (count, true, true) => "{count} notes, from their watch and another"
    (1, true, false) => "1 note from their own watch"
    (1, false, true) => "1 note from another watch"
    (count, true, false) => "{count} notes, one from their own watch"
    (count, false, true) => "{count} notes, one from another watch"
    (count, false, false) => "{count.with_noun("note", "notes")} from anyone"
  }
}

pub view ProgressTable(voyage_id: Str, pages: [PageProgress]) {
  live columns = [
    data_table.column("name", "Trainee", width: 270),
    data_table.column("watch", "Watch", filter: true, width: 160),
    data_table.column("needs", "Still needs", width: 320),
    data_table.column("approved", "Approved", width: 110, cell_class: "wide-only"),
    data_table.column("waiting", "Waiting", width: 100, cell_class: "wide-only"),
    data_table.column("written", "Has written", width: 120, cell_class: "wide-only"),
  ]

  live rows = pages.map(page => Row(page)).sorted_by(row => -row.notes_needed)
  live table = data_table.table(@rows, row => row.id, @columns, is_paged: false)

  <div class="stack progress">
    <div class="row">
      <data_table.Search table={@table}/>
      <data_table.Filter table={@table} field="watch"/>
    </div>
    <data_table.Table table={@table} label="Pages">
      view cell(row, field) {
        match field {
          "name" => <a href="/voyages/{voyage_id}/pages/{row.id}">{row.name}</a>
          "needs" => <span
            class="status"
            class.success={row.notes_needed == 0}
            class.warning={row.notes_needed > 0}
          >
            {row.needs}
          </span>
          else => "{@table.cell_text(row, field)}"
        }
      }
    </data_table.Table>
  </div>
}
