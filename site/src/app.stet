// The page's frame.
import icons { Icon }
import ./setup { Setup }
import ./store

view Page() {
  <div class="app">
    <header class="top">
      <h1><Icon name={icons.flask_conical}/>"Practical Exam Supply List"</h1>
    </header>
    <Setup/>
    <main>
      <p id="total">{store.money(store.plan.cost())}</p>
    </main>
  </div>
}
