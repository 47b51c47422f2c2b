// What she's doing in a visit that's under way, until when, and what's next.
import ../rules/agenda { Task }
import ../rules/bill { minutes_per_tap }
import ../saved
import ../start

pub view Progress() {
  live tasks = agenda.tasks(saved.estimate)
  live in_hand = agenda.step_in_hand(@tasks, saved.present)
  live spare = agenda.minutes_to_spare(@tasks, saved.present)
  live next = agenda.next_step(@tasks, saved.present)
  live drying = agenda.drying_in_hand(@tasks, saved.present)

  <section class="panel progress" aria-label="Under way">
    <div class="doing" role="status">
      <h2>"Under way"</h2>
      <p class="current">
        match (@in_hand, @next) {
          (some(task), _) => "{describe(task)} until {start.time_at(task.span.to)}"
          (none, some(task)) => "Hands free until {start.time_at(task.span.from)}"
          (none, none) => "All the work is done."
        }
      </p>
      if @next is some(task) {
        <p class="muted">"Next, {describe(task)} at {start.time_at(task.span.from)}"</p>
      }
      if @drying is some(task) {
        <p class="muted">"{task.pet.title()} is drying until {start.time_at(task.span.to)}"</p>
      }
    </div>
    <div class="pace">
      <button disabled={@spare == 0} on.click={saved.record_tap(:ahead)}>
        "−{minutes_per_tap} min"
      </button>
      <button disabled={@in_hand is none} on.click={saved.record_tap(:late)}>
        "+{minutes_per_tap} min"
      </button>
    </div>
  </section>
}

fn describe(task: Task) -> Text { "{task.pet.title()}: {task.line.step.label.lower_ascii()}" }
