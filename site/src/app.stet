// The page's frame.
import icons { Icon }
import widgets/tabs
import ./dilutions/diagram { Dilutions }
import ./order/order { Order }
import ./overview { Overview, Shortfalls }
import ./setup { Setup }
import ./sheet/sheet { Sheet }
import ./tasks/cards { TaskCards }

table Tab   | label: Str {
  tasks     | "Tasks"
  dilutions | "Dilutions"
  order     | "Order"
  sheet     | "Preparation"
}

var shown = Tab.tasks

view Page() {
  <div class="app">
    <header class="top screen-only">
      <h1><Icon name={icons.flask_conical}/>"Practical Exam Supply List"</h1>
    </header>
    <Setup/>
    <main>
      <Overview/>
      <Shortfalls/>
      <tabs.Tabs
        id="views"
        class="tabs screen-only"
        aria-label="Views"
        items={Tab.all}
        selected={@shown}
        on.select={@shown = value}
      >
        view label(choice) { {choice.label} }
      </tabs.Tabs>
      <tabs.Panel id="views">
        match @shown {
          :tasks => <TaskCards/>
          :dilutions => <Dilutions/>
          :order => <Order/>
          :sheet => <Sheet/>
        }
      </tabs.Panel>
    </main>
  </div>
}
