// The figures of a count, which grow as each layer is lifted.
import ../rules/count { Count }

pub view Tally(counts: [Count]) {
  live sum = count.sum_of(counts)

  <div class="seen"><dt>"In view"</dt><dd>{@sum.seen}</dd></div>
  <div class="hidden"><dt>"+ Hidden"</dt><dd>{@sum.hidden}</dd></div>
  <div><dt>"= Counted"</dt><dd>{@sum.total()}</dd></div>
}

pub view LayerSum(counts: [Count]) {
  <p class="layer-sum muted">
    if counts.is_empty() {
      "The fruit in view is painted blue…"
    } else {
      "By layers: {counts.map(layer => "{layer.total()}").join(" + ")}"
    }
  </p>
}
