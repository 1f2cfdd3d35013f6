// These read a whole statement, as the page does. As in a page test, it's March 2027.
import ../rules/entry { Scope, Ward }
import ../rules/gaps { unexplained }
import ../rules/months { Month, Run, full_name, month_of }
import ../rules/requirement { Experience, Requirement }
import ../statement { Statement }
import ./checks { Check, Status, checks_of }
import ./hints as shown { hints_on }
import ./story { Story }
import ./wording { advice_for }

pub const today = month_of(2027, 3)

pub const er_job = "I worked in the ER from January 2018 to December 2019."
pub const icu_job = "I worked in the ICU from January 2021 to December 2024."

// So far, this is 15 months.
pub const current_job = "I have worked in the ICU since January 2026."
pub const four_years_in_icu = "I have four years of ICU experience."

pub fn on_ward(ward: Ward) -> Scope { Scope { wards: [ward] } }

pub const in_icu = on_ward(:intensive_care)
pub const in_er = on_ward(:emergency)

pub fn months_of(needed: Int, scope: Scope) -> Requirement {
  :experience(Experience { needed, scope })
}

pub fn told(text: Str, registered: Month? = none) -> Story {
  Story(Statement(1, "", text).paragraphs, today, registered: registered)
}

pub fn labels(text: Str) -> List<Text> { told(text).history.entries.map(entry => entry.label()) }

// The lowest and the highest total.
pub fn counted(text: Str, scope: Scope, registered: Month? = none) -> (Int, Int) {
  total = told(text, registered: registered).history.total(scope)
  (total.lowest, total.highest)
}

pub fn nursing_months(text: Str) -> (Int, Int) { counted(text, Scope {}) }

pub fn icu_months(text: Str) -> (Int, Int) { counted(text, in_icu) }

pub fn er_months(text: Str) -> (Int, Int) { counted(text, in_er) }

pub fn unexplained_months(text: Str) -> Int {
  unexplained(told(text).history).sum(gap => gap.length())
}

pub fn hints(text: Str) -> List<Text> {
  story = told(text)
  story.passages.flat_map(it => hints_on(story, it).map(hint => advice_for(hint, it)))
}

pub fn statuses(text: Str) -> List<Status> { checks_of(told(text)).map(check => check.status()) }

// Tests "I have …", in a paragraph of its own, against the jobs.
pub fn check_of(jobs: Str, words: Str) -> Check {
  [check] = checks_of(told("{jobs}\n\nI have {words}.")) else panic("there isn't just one claim")
  check
}

pub fn status_of(jobs: Str, words: Str) -> Status { check_of(jobs, words).status() }

// Lets a generated number choose a wording.
pub fn one_of(choices: [Text], pick: u8) -> Text { choices[pick % choices.size] }

pub type Offset = Int where 0 <= it <= 60

// The exact dates of a job, which lasts from two years to seven.
pub data Dates { delay: Offset, extra: Offset }

pub fn Dates.length(self) -> Int { 24 + @extra }

pub fn Dates.run(self) -> Run {
  first = month_of(2010, 1) + @delay
  Run(first, first + @length() - 1)
}

pub fn Dates.words(self) -> Text { from_to(@run().first, @run().last) }

pub fn from_to(first: Int, last: Int) -> Text { "from {full_name(first)} to {full_name(last)}" }
