// When everything happens, and what the van lets overlap.
import ../saved
import ../words { duration }
import ./preview { Preview }
import ./start_time { StartTime }
import ./timeline { Timeline }

pub view Plan() {
  saving = saved.estimate.minutes_saved()

  <section class="panel" aria-label="The plan">
    <header>
      <h2>"The plan"</h2>
      if saving > 0 {
        <span class="badge success time-saved">"Overlapping saves {duration(saving)}"</span>
      }
      <StartTime/>
    </header>
    <Preview/>
    if saved.estimate.bills.is_empty() {
      <p class="muted">"Choose a service for a pet, and the plan will appear here."</p>
    } else {
      <Timeline estimate={saved.estimate} present={saved.present}/>
    }
  </section>
}
