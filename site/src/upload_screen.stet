// Where an officer uploads a file of landings, and is told what became of it.
import uploads
import extra/data_table { DataTable, column }
import ../../share/uploading { headings, max_rows }
import ../../src/species
import ../../src/upload { Problem }
import ./layout { Shell }
import ./sent_files { send_all }

view UploadScreen() at "/fleet/upload" in Shell {
  // Only officers get this, so nobody else is shown the screen.
  live listed = await Server.species.list()

  <title>"Upload landings"</title>
  <header>
    <hgroup>
      <h1>"Upload landings"</h1>
      <p>
        "A file is recorded as soon as you choose it. Rows that are already recorded are skipped."
      </p>
    </hgroup>
  </header>
  <uploads.DropZone class="empty" on.files={send_all(value)}>
    <p>
      "Save the spreadsheet as CSV, with up to {max_rows.with_commas()} rows laid out like this, and drop it here."
    </p>
    <pre class="sample">
      "{headings.join(",")}\nA1,04/01/2027,PD 340,{@listed.first()?.name else "Cod"},400"
    </pre>
    <p>
      "Write dates like 04/01/2027, with the day first, or like 2027-01-04. Write weights in plain digits, like 1200."
    </p>
    <uploads.FileButton class="primary" accept=".csv,text/csv" on.files={send_all(value)}>
      "Choose a file"
    </uploads.FileButton>
  </uploads.DropZone>
  <uploads.UploadList/>
  for i, report in sent_files.reports key i {
    match report.answer {
      :read(:recorded(recorded, skipped)) => {
        <p class="alert success" role="status">
          "{report.file_name}: {rows(recorded)} recorded, and {skipped.with_commas()} skipped."
        </p>
      }
      :read(:refused(problems)) => <Problems file_name={report.file_name} problems={problems}/>
      :turned_away(reason) => {
        <p class="alert danger" role="alert">"{report.file_name}: nothing was saved. {reason}"</p>
      }
    }
  }
}

fn rows(count: Int) -> Text { count.with_noun("row", "rows") }

view Problems(file_name: Str, problems: List<Problem>) {
  live columns = [column("line", "Line"), column("reason", "Reason", cell_class: "wrap")]
  live table = data_table.table(problems, problem => "{problem.line}", @columns)

  <p class="alert danger" role="alert">
    "{file_name}: nothing was saved, since {rows(problems.size)} can't be recorded. Correct the file, and upload it again."
  </p>
  <DataTable table={@table} label="Rows to correct"/>
}
