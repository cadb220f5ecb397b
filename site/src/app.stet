import ./rules/shape { Shape }
import ./rules/stack { Stack }
import ./scene/exhibit { Exhibit }
import ./views/pile { Pile }
import ./views/stall { Stall }

view Page() {
  <div class="page">
    <header class="masthead">
      <img src="/favicon.svg" alt=""/>
      <h1>"Count the Hidden Oranges"</h1>
    </header>
    <main>
      <Stall label="A square pyramid of oranges">
        <Pile exhibit={Exhibit(Stack(Shape { form: :square, side: 6 }))}/>
      </Stall>
    </main>
  </div>
}
