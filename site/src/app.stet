import icons { Icon }
import widgets/tooltips
import ./desk
import ./views/opening { OpenDialog }
import ./views/overview { DayStrip, Headline }
import ./views/session { SessionPanel }

view Page() {
  var is_opening = false

  <div class="page">
    <header class="top">
      <span class="name"><Icon name={icons.weight}/>"Bagging Scale Trace"</span>
      <div class="row">
        <button class="ghost wide-only" on.click={desk.download()}>
          <Icon name={icons.download}/>"Download"
        </button>
        <button class="ghost" on.click={desk.simulate_another()}>
          <Icon name={icons.dices}/>"Simulate another day"
        </button>
        <button class="primary" on.click={@is_opening = true}>"Open a recording"</button>
      </div>
    </header>
    <main>
      <Headline/>
      <div class="work">
        <DayStrip/>
        <SessionPanel/>
      </div>
    </main>
    if @is_opening { <OpenDialog on.close={@is_opening = false}/> }
    <tooltips.Tooltips/>
  </div>
}
