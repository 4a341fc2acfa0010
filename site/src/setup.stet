// The side panel: who sits the exam, the allowances, the flasks on the shelf and the balance.
import icons { Icon }
import ./number_fields { NumberField }
import ./numbers
import ./rules/flasks { FlaskSize }
import ./rules/settings { Attendance, Sittings, Students }
import ./store
import ./words

const standard_flasks: List<FlaskSize> = [5, 10, 20, 25, 50, 100, 200, 250, 500, 1000, 2000, 5000]

pub view Setup() {
  // On a phone the panel is above the tabs, so all but its first part is folded away.
  var is_unfolded = false

  <aside class="setup" aria-label="Setup">
    <div class="panel">
      <People/>
      <button
        class="ghost unfold"
        aria-expanded={@is_unfolded}
        on.click={@is_unfolded = not @is_unfolded}
      >
        "Allowances and flasks"
        <Icon name={if @is_unfolded { icons.chevron_up } else { icons.chevron_down }}/>
      </button>
      <div class.folded={not @is_unfolded}><Allowances/><Flasks/><Balance/></div>
    </div>
  </aside>
}

view People() {
  live settings = store.settings

  fn set_students(count: Int) {
    if Students.of(count) is some(students) { store.change(it => it.settings.students = students) }
  }

  fn set_sittings(count: Int) {
    if Sittings.of(count) is some(sittings) { store.change(it => it.settings.sittings = sittings) }
  }

  <section>
    <div class="pair">
      <Stepper noun="student" on.step={set_students(@settings.students + value)}>
        <label for="students">"Students"</label>
        <NumberField
          id="students"
          label="Students"
          kind={numbers.students}
          number={@settings.students}
          on.enter={set_students(value)}
        />
      </Stepper>
      <Stepper noun="sitting" on.step={set_sittings(@settings.sittings + value)}>
        <label for="sittings">"Sittings"</label>
        <NumberField
          id="sittings"
          label="Sittings"
          kind={numbers.sittings}
          number={@settings.sittings}
          on.enter={set_sittings(value)}
        />
      </Stepper>
    </div>
    <select
      aria-label="Who comes"
      value={@settings.attendance}
      on.change={store.change(it => it.settings.attendance = value)}
    >
      <option value={Attendance.divided.name}>"Each student sits once"</option>
      <option value={Attendance.everyone.name}>"Everyone sits every time"</option>
    </select>
    <p class="hint" id="turnout">{words.turnout(@settings)}</p>
  </section>
}

view Stepper(noun: Str, on.step: Int, children: view()) {
  <div class="stepper">
    children()
    <button class="icon less" aria-label="One {noun} fewer" on.click={on.step(-1)}>
      <Icon name={icons.minus}/>
    </button>
    <button class="icon more" aria-label="One {noun} more" on.click={on.step(1)}>
      <Icon name={icons.plus}/>
    </button>
  </div>
}

view Allowances() {
  live settings = store.settings

  <section>
    <h2>"Allowances"</h2>
    <Setting label="Repeat attempts" unit="%">
      <NumberField
        label="Repeat attempts"
        kind={numbers.percent}
        number={@settings.repeat_percent}
        on.enter={store.change(it => it.settings.repeat_percent = value)}
      />
    </Setting>
    <Setting label="Burette rinse" unit="mL">
      <NumberField
        label="Burette rinse"
        kind={numbers.rinse}
        number={@settings.burette_rinse}
        on.enter={store.change(it => it.settings.burette_rinse = value)}
      />
    </Setting>
    <Setting label="Pipette rinse" unit="mL">
      <NumberField
        label="Pipette rinse"
        kind={numbers.rinse}
        number={@settings.pipette_rinse}
        on.enter={store.change(it => it.settings.pipette_rinse = value)}
      />
    </Setting>
  </section>
}

view Flasks() {
  live settings = store.settings

  // A file may list a size that isn't standard. The plan uses it, so it has to be seen.
  live sizes = Set.of(standard_flasks + @settings.flasks).keys().sorted()

  <section>
    <h2 id="flasks-title">"Flasks on the shelf, in mL"</h2>
    <div class="sizes" role="group" aria-labelledby="flasks-title">
      for size in @sizes {
        <button
          class="small"
          aria-label="{words.volume(size)} flask"
          aria-pressed={@settings.flasks.has(size)}
          disabled={@settings.flasks == [size]}
          on.click={store.change(it => it.settings.toggle_flask(size))}
        >
          {words.number(size)}
        </button>
      }
    </div>
    <Setting label="Steepest dilution" unit="×">
      <NumberField
        label="Steepest dilution"
        kind={numbers.dilution_limit}
        number={@settings.dilution_limit}
        on.enter={store.change(it => it.settings.dilution_limit = value)}
      />
    </Setting>
    <p class="hint">"Anything steeper is weighed, or goes through an intermediate."</p>
  </section>
}

view Balance() {
  <section>
    <h2>"Balance"</h2>
    <Setting label="Smallest weighing" unit="g">
      <NumberField
        label="Smallest weighing"
        kind={numbers.smallest_weighing}
        number={store.settings.smallest_weighing}
        on.enter={store.change(it => it.settings.smallest_weighing = value)}
      />
    </Setting>
  </section>
}

view Setting(label: Str, unit: Str, children: view()) {
  <label class="setting">{label} <span class="input">children() <span>{unit}</span></span></label>
}
