// Which minute of the plan the van's picture shows.
import ./rules/agenda
import ./saved

var chosen: Int? = none
pub var is_playing = false

live total = saved.estimate.schedule.minutes

// The picture opens on an overlap if there is one, since that's the part worth seeing.
pub live minute: Int = min(@chosen else agenda.first_overlap(saved.estimate) else 0, @total)

pub fn seek(to: Int) {
  @is_playing = false
  @chosen = to
}

pub fn reset() {
  @is_playing = false
  @chosen = none
}

pub fn play_or_pause() {
  @is_playing = not @is_playing
  if @is_playing and (@chosen is none or @minute == @total) { @chosen = 0 }
}

task advance {
  run while @is_playing

  while @minute < @total {
    await sleep(100ms)
    @chosen = @minute + 1
  }

  @is_playing = false
}
