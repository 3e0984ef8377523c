import widgets/toasts
import widgets/tooltips
import ./studio
import ./views/controls { Controls }
import ./views/ladder { Ladder }
import ./views/stage { Stage }
import ./views/takeaway { Takeaway }
import ./views/toolbar { Toolbar }

view Page() {
  <div class="page light" style.--ink={studio.chosen.ink.color}>
    <header>
      <hgroup>
        <h1>"Flamingos " <em>"from"</em> " Circles"</h1>
        <p>"Pose an animal, and get an emblem that a compass could draw."</p>
      </hgroup>
      <Toolbar/>
    </header>
    <main>
      <div class="workbench"><Stage/><Controls/></div>
      <Ladder/>
      <Takeaway/>
    </main>
    <toasts.ToastList/>
    <tooltips.Tooltips/>
  </div>
}
