// The figures of a count, which grow as each layer is lifted.
import ../rules/count { Count }

pub view Tally(counts: [Count]) {
  live seen = counts.sum(count => count.seen)
  live hidden = counts.sum(count => count.hidden)

  <div class="seen"><dt>"In view"</dt><dd>{@seen}</dd></div>
  <div class="hidden"><dt>"+ Hidden"</dt><dd>{@hidden}</dd></div>
  <div><dt>"= Counted"</dt><dd>{@seen + @hidden}</dd></div>
}

pub view LayerSum(counts: [Count]) {
  <p class="layer-sum muted">
    if counts.is_empty() {
      "The fruit in view is painted blue…"
    } else {
      "By layers: {counts.map(count => "{count.total()}").join(" + ")}"
    }
  </p>
}
