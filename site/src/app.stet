import icons { Icon }
import widgets/dialog
import widgets/toasts
import widgets/tooltips
import ./game
import ./invitation
import ./views/play { Play }

view Page() {
  task follow_link { await invitation.accept() }

  <div class="page">
    <header class="masthead">
      <img src="/favicon.svg" alt=""/>
      <h1>"Count the Hidden Oranges"</h1>
      <MarketSwitch/>
    </header>
    <main><Play/></main>
    <tooltips.Tooltips/>
    <toasts.ToastList/>
    <dialog.ConfirmDialog/>
  </div>
}

view MarketSwitch() {
  <span class="muted">"Market {game.day.market}"</span>
  <button
    class="ghost icon"
    aria-label="New market"
    data-tip="New market"
    on.click={if await invitation.may_leave_for("Go to a new market?") { game.begin_new_day() }}
  >
    <Icon name={icons.refresh_cw}/>
  </button>
}
