// The settings sheet, to print, copy or download.
import browser
import icons { Icon }
import extra/code_view
import extra/data_table

import ./controls { NameField }
import ./findings { Fact }
import ./manifest
import ./plan
import ./report
import ./settings { max_copies, max_machines }
import ./stage { Legend }
import ./timeline { Chart }
import ./toolbar
import ./verdict { FixList, Verdict }

pub view Sheet() {
  <Actions/>
  <article class="box sheet">
    <h2>"Settings sheet for {plan.chosen.name}"</h2>
    <Verdict>
      if plan.played.outcome != :finishes { <FixList/> }
    </Verdict>
    <div class="facts">
      <Facts title="Settings" facts={report.choices(plan.chosen)}/>
      if not plan.chosen.counts_cpu() {
        <Facts title="Machines" facts={report.machines(plan.played)}/>
      }
    </div>
    if plan.chosen.counts_cpu() { <MachineTable/> }
    if plan.played.outcome != :no_room {
      <section>
        <h3>"Waves"</h3>
        <Legend/>
        <Chart/>
        <WaveTable/>
      </section>
    }
    <p class="muted">{report.assumptions(plan.chosen)}</p>
  </article>
  <div class="manifest">
    <code_view.Code
      text={manifest.yaml(plan.chosen)}
      language="yaml"
      title="To merge into a Kubernetes Deployment"
    />
  </div>
}

view Actions() {
  fn markdown() -> Text { report.markdown(plan.played, plan.diagnosis) }

  fn download() {
    Files.download(File([markdown()], "{plan.chosen.name}-settings.md"))
  }

  <div class="row actions">
    <label>
      "Service name"
      <NameField name={plan.chosen.name} on.change={plan.change(it => it.name = copy value)}/>
    </label>
    <button class="end" on.click={toolbar.copy_text(markdown(), "The sheet is copied.")}>
      <Icon name={icons.clipboard}/>"Copy as Markdown"
    </button>
    <button on.click={Window.print()}><Icon name={icons.printer}/>"Print"</button>
    <button class="primary" on.click={download()}><Icon name={icons.download}/>"Download"</button>
  </div>
}

view Facts(title: Str, facts: List<Fact>) {
  <section aria-label={title}>
    <h3>{title}</h3>
    <dl>
      for fact in facts { <div><dt>{fact.label}</dt><dd>{fact.text}</dd></div> }
    </dl>
  </section>
}

view MachineTable() {
  live columns = [
    data_table.column("name", "Name", sortable: false),
    numeric_column("memory", "Memory"),
    numeric_column("other_memory", "Other work"),
    numeric_column("cores", "Cores"),
    numeric_column("other_cpu", "Other work's CPU"),
    numeric_column("before", "Copies before"),
    numeric_column("after", "Copies after"),
  ]

  live one_page = data_table.Query { page_size: max_machines }
  live table =
    data_table.table(report.machine_rows(plan.played), row => row.name, @columns, @one_page)

  <section class="machine-table" aria-label="Machines">
    <h3>"Machines"</h3>
    <data_table.Table table={@table} label="Machines" cards={false}/>
  </section>
}

view WaveTable() {
  live columns = [
    data_table.column("number", "Wave", sortable: false),
    numeric_column("stopped", "Stopped"),
    numeric_column("started", "Started"),
    numeric_column("unplaced", "No place"),
    numeric_column("lowest", "Fewest serving"),
    numeric_column("peak", "Most at once"),
    numeric_column("updated", "Updated"),
  ]

  // All the waves are on one page, so that all of them are printed.
  live one_page = data_table.Query { page_size: max_copies + 1 }
  live table =
    data_table.table(report.waves(plan.played), wave => "{wave.number}", @columns, @one_page)

  <data_table.Table table={@table} label="Waves"/>
}

fn numeric_column(field: Str, label: Str) -> data_table.Column {
  data_table.column(field, label, sortable: false, numeric: true)
}
