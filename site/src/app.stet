// Curbside quotes a mobile groomer's visit: what it costs, how much water it takes, and when each
// pet is back inside.
import icons { Icon }
import widgets/toasts
import widgets/tooltips
import ./saved
import ./views/next_house { NextHouseButton }
import ./views/pets { Pets }
import ./views/plan { Plan }
import ./views/progress { Progress }
import ./views/run_sheet { RunSheet }
import ./views/settings { SettingsButton }
import ./views/totals { Totals }
import ./views/van_limits { VanLimits }
import ./views/water { Water }

view Page() {
  <div class="page">
    <header class="masthead">
      <h1><Icon name={icons.paw_print}/>"Curbside"</h1>
      <p class="muted wide-only">"What it costs, and when they're back inside."</p>
      <div class="tools"><SettingsButton/><NextHouseButton/></div>
    </header>
    <Totals/>
    <main class="workspace">
      if saved.is_under_way { <Progress/> }
      <Pets/>
      <div class="results">
        <Plan/>
        <div class="pair"><Water/><VanLimits/></div>
      </div>
      <RunSheet/>
    </main>
    // A field that lost the focus to a press here could add a toast, and move the one that's
    // pressed.
    <toasts.ToastList on.mousedown={event.prevent_default()}/>
    <tooltips.Tooltips/>
  </div>
}
