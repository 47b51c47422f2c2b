// The van's picture, with a button to play the visit and a caption that says what's going on.
import icons { Icon }
import ../playback
import ../rules/agenda { Appointment }
import ../saved
import ../start
import ./scene { Scene }

pub view Preview() {
  live appointments = agenda.appointments(saved.estimate)

  // The picture drains the tank from the visit's start, so it adds back the baths that are over.
  live liters = saved.tank_now.remaining + saved.estimate.liters_used(0, saved.present)

  <figure class.playing={playback.is_playing}>
    <Scene
      appointments={@appointments}
      liters={@liters}
      capacity={saved.tank_now.capacity}
      minute={playback.minute}
    />
    if not @appointments.is_empty() {
      <figcaption>
        <button class="small" on.click={playback.play_or_pause()}>
          if playback.is_playing {
            <Icon name={icons.pause}/>"Pause"
          } else {
            <Icon name={icons.play}/>"Play"
          }
        </button>
        <strong class="caption">{start.time_at(playback.minute)}</strong>
        <span class="caption">{describe(@appointments, playback.minute)}</span>
      </figcaption>
    }
  </figure>
}

fn describe(appointments: [Appointment], minute: Int) -> Text {
  if appointments.all(it => it.place_at(minute, appointments) == :home) {
    return "Everyone's back inside."
  }

  under_way = appointments.flat_map(it => it.tasks()).filter(it => it.span.has(minute))
  under_way.map(it => "{it.pet.title()}: {it.line.step.label.lower_ascii()}").join(" · ")
}
