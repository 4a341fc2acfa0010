// The exam, as it's kept in the browser, and the plan that follows from it.
import locale
import storage
import ./rules/exam { Exam }
import ./rules/plan
import ./rules/units { Money }
import ./sample/sample

live saved = storage.slot("exam", sample.exam())

pub live exam = @saved.value
pub live settings = @exam.settings
pub live lab = @exam.lab
pub live plan = plan.make(@lab, @settings)

pub fn change<E>(make_change: pure fn(edit Exam) fails E) fails E { @saved.change(make_change) }

pub fn money(amount: Money) -> Text { locale.money(amount, @exam.currency, decimals: 2) }
