// A month's approved cover, as a table.
import icons { Icon }
import locale
import time { YearMonth }
import extra/data_table
import ../../src/timesheet { Entry }
import ./layout { Shell }
import ./times

view TimesheetScreen(month: YearMonth? = none) at "/timesheet" in Shell {
  live sheet = await Server.timesheet.of_month(month)

  <title>"Timesheet"</title>
  <header>
    <hgroup>
      <h1>"Timesheet"</h1>
      <p>"Approved cover in {locale.date(@sheet.month.first_day(), :month_and_year)}"</p>
    </hgroup>
    if @sheet.month.plus_months(-1) is some(previous) {
      <a class="button" href="/timesheet?month={previous}">
        <Icon name={icons.chevron_left}/>"Earlier"
      </a>
    }
    if @sheet.month.plus_months(1) is some(next) {
      <a class="button" href="/timesheet?month={next}">"Later"<Icon name={icons.chevron_right}/></a>
    }
  </header>
  <Entries key="{@sheet.month}" entries={@sheet.entries}/>
}

view Entries(entries: List<Entry>) {
  live columns = [
    data_table.column("helper", "Helper", filter: true),
    data_table.column("starts", "When", cell_class: "wrap", searchable: false),
    data_table.column("job", "Job"),
    data_table.column("owner", "Covering for"),
    data_table.column("minutes", "Hours", searchable: false),
  ]
  live table = data_table.table(
    entries,
    entry => "{entry.shift_id} {entry.span.start}",
    @columns,
    default_sort: "starts",
  )

  <data_table.DataTable
    table={@table}
    label="Approved cover"
    empty="There's no approved cover in this month."
  >
    view cell(entry, field) {
      match field {
        "starts" => "{times.day_and_range(entry.span, entry.clock)}"
        "job" => <a href="/shifts/{entry.shift_id}">{entry.job}</a>
        "minutes" => "{times.length(entry.minutes)}"
        else => "{@table.cell_text(entry, field)}"
      }
    }
    view buttons() {
      <strong>"Total {times.length(@table.matching_rows().sum(entry => entry.minutes))}"</strong>
    }
  </data_table.DataTable>
}
