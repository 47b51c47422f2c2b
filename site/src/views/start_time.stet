import ../clock

pub view StartTime() {
  <div class="start-time">
    <label class="inline-field">
      "Start"
      <input type="time" value={clock.start_time} on.change={clock.fix_start(value)}/>
    </label>
    if clock.start_date is some(date) { <span class="badge warning start-date">{date}</span> }
    <button class="small" disabled={not clock.is_fixed} on.click={clock.start_now()}>"Now"</button>
  </div>
}
