// Every step of the visit, in the order that the groomer does them.
import fields
import extra/data_table
import ../rules/agenda { Task }
import ../rules/menu { Stage, Step }
import ../rules/visit { max_pets }
import ../saved
import ../start
import ../words { money }

data Row {
  id: Text,
  start: Int,
  pet: Text,
  step: Text,
  stage: Stage,
  shared_by: Text,
  minutes: Int,
  extra_minutes: Int,
  liters: Int,
  dollars: Int,
  is_over: Bool,
}

pub Row is fields.Fields

fn row_for(task: Task, present: Size) -> Row {
  (pet, line) = (task.pet, task.line)
  services = pet.services_with(line.step)
  Row {
    id: "{pet.id}-{line.step.name}",
    start: task.span.from,
    pet: pet.title(),
    step: line.step.label,
    stage: line.step.stage,
    shared_by: if services.size > 1 { services.map(it => it.label).join(" + ") } else { "" },
    minutes: line.minutes,
    extra_minutes: line.extra_minutes,
    liters: line.liters,
    dollars: line.dollars,
    is_over: task.span.is_over(present),
  }
}

pub view RunSheet() {
  // One page has room for the longest visit.
  var query = data_table.Query { page_size: max_pets * Step.all.size }
  live rows = agenda.tasks(saved.estimate).map(task => row_for(task, saved.present))
  live columns = [
    data_table.column("start", "Time"),
    data_table.column("pet", "Pet"),
    data_table.column("step", "Step"),
    data_table.column("minutes", "Minutes"),
    data_table.column("liters", "Liters"),
    data_table.column("dollars", "Charge"),
  ]
  live table = data_table.table(
    @rows,
    row => row.id,
    @columns,
    @query,
    default_sort: "start",
    on.query: @query = value,
  )

  <section class="panel run-sheet" aria-label="Run sheet">
    <h2>"Run sheet"</h2>
    <data_table.Table
      table={@table}
      label="Steps"
      empty="There's nothing to do yet."
      cards={false}
      style.max-height="26rem"
    >
      view cell(row, field) {
        match field {
          "start" => "{start.time_at(row.start)}"
          "step" => <StepName row={row}/>
          "minutes" => {
            "{row.minutes}"
            if row.extra_minutes > 0 {
              " " <small class="warning extra">"({row.extra_minutes} extra)"</small>
            } else if row.extra_minutes < 0 {
              " " <small class="success extra">"({-row.extra_minutes} fewer)"</small>
            }
          }
          "liters" => if row.liters > 0 { "{row.liters}" }
          "dollars" => if row.dollars > 0 { {money(row.dollars)} }
          else => "{@table.cell_text(row, field)}"
        }
      }
    </data_table.Table>
  </section>
}

view StepName(row: Row) {
  <span class="step-name stage-{row.stage.name}">"{row.step} "</span>
  if row.is_over { <span class="badge success over">"Done"</span> " " }
  if not row.shared_by.is_empty() {
    <small class="success shared">"Once for {row.shared_by}"</small>
  }
}
