// The button that begins a day at the other kind of market.
import ../game/today
import ../invitation
import ../rules/market { MarketKind }

pub view OtherKind(...button) {
  live other = if today.market.kind == :street { MarketKind.wholesale } else { MarketKind.street }

  <button on.click={await invitation.go_to_new_market(@other)} ...>
    if @other == :wholesale { "Wholesale" } else { "Street market" }
  </button>
}
