// Who sits the exam, what's allowed for on top of the tasks, and how solutions may be made.
import ./flasks { FlaskSize, FlaskSizes }
import ./units { Grams, Ml }

pub type Students = Int where 1 <= it <= 500
pub type Sittings = Int where 1 <= it <= 20
pub type Percent = Int where 0 <= it <= 300
pub type Rinse = Ml where 0 <= it <= 100

// It starts at 10 so that a tenfold intermediate is always allowed.
pub type DilutionLimit = Int where 10 <= it <= 100

pub type SmallestWeighing = Grams where 0.01 <= it <= 10

// The students are either divided between the sittings, or all of them come to each one.
pub type Attendance = divided | everyone

// How a student measures a solution out, which decides how much of it goes on rinsing.
pub type Dispenser = burette | pipette | poured

pub data Settings {
  students: Students = 12,
  sittings: Sittings = 2,
  attendance: Attendance = :divided,
  repeat_percent: Percent = 25,
  burette_rinse: Rinse = 10,
  pipette_rinse: Rinse = 5,
  flasks: FlaskSizes = [50, 100, 250, 500, 1000, 2000],
  dilution_limit: DilutionLimit = 50,
  smallest_weighing: SmallestWeighing = 0.1,
}

// How many times each task is sat, counting every student in every sitting.
pub fn Settings.attempts(self) -> Int {
  claim result == if @attendance == :divided { @students } else { @students * @sittings }

  match @attendance {
    :divided => @students
    :everyone => @students * @sittings
  }
}

// How many students are at the benches at once, in the fullest sitting.
pub fn Settings.benches(self) -> Int {
  // Every attempt has a bench, and with one bench fewer, somebody wouldn't.
  claim (result - 1) * @sittings < @attempts() <= result * @sittings

  match @attendance {
    :divided => @students.ceil_div(@sittings)
    :everyone => @students
  }
}

// How many extra attempts at each task are allowed for. Part of an attempt is no use to anyone, so
// this is rounded up.
pub fn Settings.repeats(self) -> Int {
  claim (result - 1) * 100 < @attempts() * @repeat_percent <= result * 100

  (@attempts() * @repeat_percent).ceil_div(100)
}

pub fn Settings.rinse_for(self, dispenser: Dispenser) -> Rinse {
  claim dispenser != :burette or result == @burette_rinse
  claim dispenser != :pipette or result == @pipette_rinse
  claim dispenser != :poured or result == 0

  match dispenser {
    :burette => @burette_rinse
    :pipette => @pipette_rinse
    :poured => 0
  }
}

// Puts a size on the shelf, or takes it off unless it's the last.
pub fn Settings.toggle_flask(edit self, size: FlaskSize) {
  claim @flasks.has(size)
    == (not (old @flasks).has(size) or (old @flasks).all(other => other == size))
  claim every other: FlaskSize {
    other == size or @flasks.has(other) == (old @flasks).has(other)
  }

  if not @flasks.has(size) {
    @flasks = (@flasks + [size]).sorted()
  } else if @flasks.any(other => other != size) {
    @flasks = @flasks.filter(other => other != size)
  }
}
