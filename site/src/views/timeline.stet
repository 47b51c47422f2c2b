// The visit as a chart, with a lane for each pet, one for the groomer and one for the dryer.
import ../playback
import ../rules/agenda { Appointment, Block }
import ../rules/booking { is_under_way }
import ../rules/estimate { Estimate }
import ../rules/menu { Stage }
import ../start
import ./portrait { Portrait }

// The estimate has to have at least one pet. `present` is 0 unless the visit is under way.
pub view Timeline(estimate: Estimate, present: Size) {
  total = estimate.schedule.minutes
  blocks = agenda.blocks(estimate)

  <div class="timeline">
    <Playhead total={total}/>
    <Axis total={total}/>
    for appointment in agenda.appointments(estimate) key appointment.bill.pet.id {
      <PetLane appointment={appointment} total={total}/>
    }
    <div class="shared-lanes">
      <SharedLane
        class="groomer-lane"
        label="Groomer"
        blocks={blocks.filter(it => it.stage.needs_groomer)}
        total={total}
      />
      <SharedLane
        class="dryer-lane"
        label="Dryer"
        blocks={blocks.filter(it => it.stage == :dryer)}
        total={total}
      />
    </div>
    if is_under_way(present) and present <= total { <PresentMark minute={present} total={total}/> }
  </div>
  <ul class="legend" aria-hidden="true">
    for stage in Stage.all {
      <li><span class="key stage-{stage.name}"></span>{stage.label}</li>
    }
    <li><span class="key waiting"></span>"Waiting in the van"</li>
  </ul>
}

fn percent(minutes: Int, total: Int) -> F64 {
  (F64(minutes) * 10_000.0 / F64(total)).round() / 100.0
}

view Playhead(total: Int) {
  <div class="playhead">
    <input
      type="range"
      aria-label="Time in the picture"
      aria-valuetext={start.time_at(playback.minute)}
      min="0"
      max={total}
      value={playback.minute}
      on.input={playback.seek(value)}
    />
    <span class="needle" style.left="{percent(playback.minute, total)}%"></span>
  </div>
}

// The label slides along its line as the visit goes on, so that it never overhangs the chart.
view PresentMark(minute: Int, total: Int) {
  along = percent(minute, total)

  <div class="present">
    <span class="present-line" style.left="{along}%"></span>
    <span class="present-label" style.left="{along}%" style.translate="{-along}%">
      "Now {start.time_at(minute)}"
    </span>
  </div>
}

view Axis(total: Int) {
  <div class="lane axis" aria-hidden="true">
    <div class="track">
      for minute in start.round_times(total) {
        <span class="tick" style.left="{percent(minute, total)}%">{start.time_at(minute)}</span>
      }
    </div>
    <span class="lane-end">"Back inside"</span>
  </div>
}

view PetLane(appointment: Appointment, total: Int) {
  (pet, booking) = (appointment.bill.pet, appointment.booking)

  <div class="lane pet-lane">
    <span class="lane-name"><Portrait pet={pet}/><span>{pet.title()}</span></span>
    <div class="track">
      <span
        class="stay waiting"
        style.left="{percent(booking.prep_at, total)}%"
        style.width="{percent(booking.back_at() - booking.prep_at, total)}%"
      ></span>
      for block in appointment.blocks() key block.stage {
        <Bar block={block} label={block.stage.label} total={total}/>
      }
    </div>
    <strong class="lane-end">{start.time_at(booking.back_at())}</strong>
  </div>
}

view SharedLane(label: Str, blocks: [Block], total: Int, ...div) {
  <div class="lane" ...>
    <span class="lane-name muted">{label}</span>
    <div class="track">
      for block in blocks key (block.pet.id, block.stage) {
        <Bar block={block} label={block.pet.title()} total={total}/>
      }
    </div>
    <small class="lane-end muted">"{total - blocks.sum(it => it.span.minutes())} min idle"</small>
  </div>
}

view Bar(block: Block, label: Str, total: Int) {
  times = "{start.time_at(block.span.from)} to {start.time_at(block.span.to)}"
  description = "{block.pet.title()}: {block.stage.name}, {times}"

  <div
    class="bar stage-{block.stage.name}"
    role="img"
    aria-label={description}
    data-tip={description}
    style.left="{percent(block.span.from, total)}%"
    style.width="{percent(block.span.minutes(), total)}%"
  >
    <span>{label}</span>
  </div>
}
