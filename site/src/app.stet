// Curbside quotes a mobile groomer's visit: what it costs, how much water it takes, and when each
// pet is back inside.
import icons { Icon }
import widgets/toasts
import ./views/pets { Pets }
import ./views/start_time { StartTime }
import ./views/totals { Totals }

view Page() {
  <div class="page">
    <header class="masthead">
      <h1><Icon name={icons.paw_print}/>"Curbside"</h1>
      <p class="muted wide-only">"What it costs, and when they're back inside."</p>
    </header>
    <Totals/>
    <main class="workspace">
      <Pets/>
      <section class="panel">
        <header><h2>"The plan"</h2><StartTime/></header>
      </section>
    </main>
    <toasts.ToastList/>
  </div>
}
