import icons { Icon }
import widgets/dialog
import widgets/tabs
import widgets/toasts
import widgets/tooltips
import ./game/bookkeeping
import ./game/today
import ./invitation
import ./views/back_room { BackRoom }
import ./views/ledger_room { LedgerRoom }
import ./views/other_kind { OtherKind }
import ./views/play { Play }

// There's no undo, so no handler may start the ledger afresh without a yes.
claim before bookkeeping.start_afresh() { dialog.confirm returned true }

table Room | title: Str {
  stall    | "Market stall"
  back     | "Back room"
  ledger   | "Ledger"
}

var room = Room.stall

view Page() {
  task follow_link { await invitation.accept() }

  <div class="page">
    <header class="masthead">
      <img src="/favicon.svg" alt=""/>
      <h1>"Count the Hidden Oranges"</h1>
      <div class="toolbar">
        <tabs.Tabs
          id="rooms"
          aria-label="Rooms"
          items={Room.all}
          selected={@room}
          on.select={@room = value}
        >
          view label(choice) { {choice.title} }
        </tabs.Tabs>
        <MarketSwitch/>
      </div>
    </header>
    <main>
      <tabs.Panel id="rooms">
        match @room {
          :stall => <Play/>
          :back => <BackRoom/>
          :ledger => <LedgerRoom entries={bookkeeping.entries}/>
        }
      </tabs.Panel>
    </main>
    <tooltips.Tooltips/>
    <toasts.ToastList/>
    <dialog.ConfirmDialog/>
  </div>
}

view MarketSwitch() {
  <div class="market-switch">
    <span class="market-name muted">"{today.market.kind.title} {today.market.number}"</span>
    <button
      class="ghost icon"
      aria-label="New market"
      data-tip="New market"
      on.click={await invitation.go_to_new_market(today.market.kind)}
    >
      <Icon name={icons.refresh_cw}/>
    </button>
    <OtherKind class="small"/>
  </div>
}
