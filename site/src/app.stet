import widgets/tooltips
import ./views/play { Play }

view Page() {
  <div class="page">
    <header class="masthead">
      <img src="/favicon.svg" alt=""/>
      <h1>"Count the Hidden Oranges"</h1>
    </header>
    <main><Play/></main>
    <tooltips.Tooltips/>
  </div>
}
