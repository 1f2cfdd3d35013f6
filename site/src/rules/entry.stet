import json { Json }
import ./months { in_words }
import ./period { Period }

// `hue` is the ward's color on the timelines. The reds are kept for unexplained months.
pub table Ward     | label: Str         | hue: Int {
  intensive_care   | "Intensive care"   | 195
  neonatal_icu     | "Neonatal ICU"     | 320
  pediatric_icu    | "Pediatric ICU"    | 235
  emergency        | "Emergency"        | 305
  operating_room   | "Operating room"   | 150
  recovery         | "Recovery room"    | 115
  medical_surgical | "Medical-surgical" | 258
  pediatrics       | "Pediatrics"       | 95
  maternity        | "Maternity"        | 335
  dialysis         | "Dialysis"         | 130
  oncology         | "Oncology"         | 285
  cardiac          | "Cardiac care"     | 345
  mental_health    | "Mental health"    | 170
  elderly_care     | "Elderly care"     | 80
  orthopedics      | "Orthopedics"      | 220
  outpatient       | "Outpatient"       | 272
  community        | "Community health" | 140
  other            | "Other wards"      | 245
}

pub Ward is Json

// `unnamed_work` is a job that may or may not have been nursing. `personal` is time spent on
// family, a job search or a visa, which unlike leave can go on while one works.
pub table Activity | label: Str {
  nursing          | "Nursing"
  unnamed_work     | "Work, role not given"
  other_work       | "Work outside nursing"
  study            | "Study"
  leave            | "Leave"
  personal         | "Personal time"
}

pub type Load = full_time | part_time | unknown

// A job is taken as paid unless its words say otherwise.
pub table Pay   | label: Str {
  paid          | "paid"
  unpaid        | "unpaid"
  partly_unpaid | "partly unpaid"
}

// One dated thing that the nurse did. With several wards, the time in each isn't known.
pub data Entry {
  period: Period,
  activity: Activity,
  wards: List<Ward> = [],
  // The nurse covered these now and then, which adds only to their highest totals.
  covered: List<Ward> = [],
  load: Load = :unknown,
  pay: Pay = :paid,
  // This is leave that the words put inside a job, though its dates may not show that.
  is_inside_job: Bool = false,
  // This leave came in several spells, anywhere in its reach, each of at most this many months.
  spells: List<Size> = [],
  // This is time away that may have been inside a job which has been set aside.
  may_be_inside_job: Bool = false,
  // This is personal time that didn't keep the nurse from a job.
  is_beside_work: Bool = false,
  // This job had leave or another break of unknown length, so none of its months is sure.
  has_unmeasured_break: Bool = false,
  // This job was worked on and off, or left early with no date, so any of its months may be a gap.
  may_hide_gap: Bool = false,
  // The nurse was moved to its wards, so it isn't a second job beside an earlier one.
  is_move: Bool = false,
  // This is a move that took its end from another job, and only says where that job's months went.
  is_rest_of_job: Bool = false,
}

// The kind of experience to add up. With no wards, any nursing will do.
pub data Scope {
  wards: List<Ward> = [],
  is_full_time: Bool = false,
  is_paid: Bool = false,
  // Only this many months count, ending with the current one.
  within_last: Int? = none,
  is_after_registration: Bool = false,
  // The total is the longest run of months that count.
  is_continuous: Bool = false,
}

pub Scope is Json

pub fn Scope.label(self) -> Text {
  place = if @wards.is_empty() { "All nursing" } else { @wards.map(ward => ward.label).join(" + ") }
  hours = if @is_full_time { "{place}, full-time" } else { place }
  ([hours] + @options()).join(", ")
}

// The words for all that it asks besides wards and hours.
pub fn Scope.options(self) -> List<Text> {
  var words = List<Text>()
  if @is_paid { words.push("paid") }
  if @is_continuous { words.push("continuous") }
  if @is_after_registration { words.push("after registration") }
  if @within_last is some(months) { words.push("within the last {in_words(months)}") }
  words
}

pub fn Scope.by_ward(self) -> List<Scope> { @wards.map(ward => Scope { ..self, wards: [ward] }) }

pub fn Entry.label(self) -> Text {
  if @activity != :nursing or @wards.is_empty() { return @activity.label }
  @wards.map(ward => ward.label).join(" / ")
}

pub fn Entry.may_be_practice(self) -> Bool {
  // The claims about jobs go by this, so it has one of its own.
  claim result == (@activity is not (:other_work | :study | :leave | :personal))

  @activity is :nursing | :unnamed_work
}

pub fn Entry.is_job(self) -> Bool { @activity is :nursing | :unnamed_work | :other_work }

pub fn Entry.is_time_away(self) -> Bool {
  // The claims about what comes off a job go by this, so it has its own.
  claim result
    == (@activity is not (:nursing | :unnamed_work | :other_work | :study)
      and not (@activity == :personal and @is_beside_work))

  @activity == :leave or (@activity == :personal and not @is_beside_work)
}

pub fn Entry.runs_beside(self, other: Entry) -> Bool {
  @period.runs_beside(other.period) or @is_put_inside(other) or other.is_put_inside(self)
}

fn Entry.is_put_inside(self, job: Entry) -> Bool {
  @activity == :leave
    and @is_inside_job
    and job.period.reach().shared_with(@period.reach()) == @period.reach()
}

// Whether it's a move, and the job may have begun by then and gone on past its first month.
pub fn Entry.may_interrupt(self, job: Entry) -> Bool {
  @is_move
    and job.activity == :nursing
    and job.period.start.first <= @period.start.last
    and @period.start.first < job.period.end.last
}

// Here the job goes on past that month even at its earliest end, so the move isn't what ended it.
pub fn Entry.interrupts(self, job: Entry) -> Bool {
  @may_interrupt(job) and max(@period.start.first, job.period.start.first) < job.period.end.first
}

pub fn Entry.surely_counts(self, scope: Scope) -> Bool {
  if @has_unmeasured_break or (@is_rest_of_job and scope.wards.is_empty()) { return false }
  if scope.is_paid and @pay != :paid { return false }
  is_in_scope = not @wards.is_empty() and @wards.all(ward => scope.wards.has(ward))
  has_hours = @load == :full_time or not scope.is_full_time
  @activity == :nursing and (scope.wards.is_empty() or is_in_scope) and has_hours
}

pub fn Entry.may_count(self, scope: Scope) -> Bool {
  if @is_rest_of_job and scope.wards.is_empty() { return false }
  if scope.is_paid and @pay == :unpaid { return false }
  touches_scope = scope.wards.any(ward => @wards.has(ward) or @covered.has(ward))
  may_have_hours = @load != :part_time or not scope.is_full_time
  @may_be_practice() and (scope.wards.is_empty() or touches_scope) and may_have_hours
}
