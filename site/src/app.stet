import icons { Icon }
import widgets/tooltips
import ./views/overview { DayStrip, Headline }

view Page() {
  <div class="page">
    <header class="top">
      <span class="name"><Icon name={icons.weight}/>"Bagging Scale Trace"</span>
    </header>
    <main>
      <Headline/>
      <div class="work">
        <DayStrip/>
      </div>
    </main>
    <tooltips.Tooltips/>
  </div>
}
