// The page's frame.
import icons { Icon }
import ./overview { Overview, Shortfalls }
import ./setup { Setup }
import ./tasks/cards { TaskCards }

view Page() {
  <div class="app">
    <header class="top screen-only">
      <h1><Icon name={icons.flask_conical}/>"Practical Exam Supply List"</h1>
    </header>
    <Setup/>
    <main>
      <Overview/>
      <Shortfalls/>
      <div><TaskCards/></div>
    </main>
  </div>
}
