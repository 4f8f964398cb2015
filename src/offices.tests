// Makes up small offices, and writes their three files. Lives last a few years, so that the dates,
// ages and windows of a table often meet.

import random
import time
import ./harness { Files }
import ./model { Kind, Person, Record, Rule, Says, Worth, later }

pub data Office { rules: List<Rule>, people: List<Person>, today: time.Date }

// Some of these sort differently as text and as numbers.
const ids: [Str] = ["7", "07", "10", "9", "A1", "a1", "甲"]

// These lead up to both ends of the calendar, and to centuries with and without a leap day.
const first_years = [0, 1896, 1996, 2020, 9960]

// Every date in an office is in the ten years or so from `epoch`, but for the end of a long record.
type Maker { rng: random.Rng, epoch: time.YearMonth, allows_slips: Bool }

// With `allows_slips`, the office may be one that the program has to refuse.
pub fn made_from(seed: Int, allows_slips: Bool = false) -> Office {
  var rng = random.new(seed)
  epoch = time.YearMonth { year: first_years[rng.below(first_years.size)], month: 1 }
  var maker = Maker { rng, epoch, allows_slips }
  rules = maker.rules()
  var people = maker.people()
  today = maker.today(people)
  for edit person in people {
    if maker.rng.chance(0.4) {
      person.records.push(maker.recent_unverified(person.born, today))
    }
  }

  for edit person in people {
    if allows_slips and maker.rng.chance(0.5) {
      person.records.push(maker.long_record(person.born, today))
    }
  }

  people.push(maker.wholly_unverified(people[0].born))
  Office { rules, people, today }
}

fn Maker.today(edit self, people: [Person]) -> time.Date {
  if @allows_slips { return @date(24, 60) }

  var today = @date(36, 96)
  for person in people {
    if person.born > today { today = person.born }
  }

  today
}

fn Maker.month(edit self, earliest: Int, latest: Int) -> time.YearMonth {
  later(@epoch, @rng.between(earliest, latest))
}

fn Maker.date(edit self, earliest: Int, latest: Int) -> time.Date {
  day = [1, 2, 15, 31][@rng.below(4)]
  @month(earliest, latest).first_day().with_day(day)
}

type Subject = requirement | payment | credit(Kind)

fn Maker.rules(edit self) -> List<Rule> {
  var rules = @schedule(:requirement) + @payments()
  for kind in Kind.all { rules.append(@schedule(:credit(kind))) }

  @rng.shuffle(edit rules)
  rules
}

fn Maker.payments(edit self) -> List<Rule> {
  loop {
    rules = @schedule(:payment)
    if @allows_slips or model.compulsion(rules) is :unbroken { return rules }
  }
}

// Cuts time into eras and each era into bands of ages, and leaves a few of the pieces out.
fn Maker.schedule(edit self, subject: Subject) -> List<Rule> {
  var rules = List<Rule>(), from = @month(0, 12)
  for eras_left in reverse 0..@rng.between(1, 3) {
    last = later(from, @rng.below(60))
    to: time.YearMonth? = if eras_left > 0 or @rng.chance(0.05) { last } else { none }
    for (min_age, max_age) in @age_bands(needs_end: subject is :payment) {
      if rules.is_empty() or @rng.chance(0.9) {
        rules.push(Rule { says: @says(subject), from, to, min_age, max_age })
      }
    }

    from = later(last, 1)
  }

  rules
}

fn Maker.age_bands(edit self, needs_end: Bool) -> List<(Int?, Int?)> {
  youngest: Int? = if @rng.chance(0.5) { @rng.below(3) } else { none }
  middle = @rng.between(2, 5)
  oldest: Int? = if needs_end or @rng.chance(0.1) { @rng.between(6, 8) } else { none }
  if @rng.chance(0.3) { [(youngest, oldest)] } else { [(youngest, middle), (middle + 1, oldest)] }
}

fn Maker.says(edit self, subject: Subject) -> Says {
  match subject {
    :requirement => :required(@rng.below(80))
    :payment => if @rng.chance(0.3) { :voluntary } else { :compulsory(@rng.below(40)) }
    :credit(kind) => {
      share = [0, 0, 8, 12, 15, 24][@rng.below(6)]
      :earns(kind, Worth { qualifies: @rng.chance(0.7), share })
    }
  }
}

fn Maker.people(edit self) -> List<Person> {
  var people = List<Person>()
  for id in @rng.sample(ids, @rng.between(1, ids.size)) {
    // Twins tie on everything but their ids.
    person = if people.last() is some(twin) and @rng.chance(0.2) {
      Person { ..twin, id }
    } else {
      @person(id)
    }

    people.push(person)
  }

  people
}

fn Maker.person(edit self, id: Str) -> Person {
  born = @date(0, 48)
  var records = List<Record>()
  for _ in 0..@rng.below(7) {
    from = later(born.year_month(), @rng.below(60))
    records.push(Record {
      kind: Kind.all[@rng.below(Kind.all.size)],
      from,
      to: if @rng.chance(0.1) { none } else { later(from, @rng.below(24)) },
      is_confirmed: @rng.chance(0.6),
    })
  }

  Person { id, born, records }
}

// The other records are mostly too old to cover a gap that can still be paid.
fn Maker.recent_unverified(edit self, born: time.Date, today: time.Date) -> Record {
  var from = later(today.year_month(), -@rng.below(12))
  if from < born.year_month() { from = born.year_month() }

  kind = Kind.all[@rng.below(Kind.all.size)]
  Record { kind, from, to: later(from, @rng.below(6)), is_confirmed: false }
}

// It ends about ten years ahead, on either side of the limit, or long after that.
fn Maker.long_record(edit self, born: time.Date, today: time.Date) -> Record {
  ahead = [119, 120, 121, @rng.between(122, 400)][@rng.below(4)]
  Record {
    kind: Kind.all[@rng.below(Kind.all.size)],
    from: born.year_month(),
    to: later(today.year_month(), ahead),
    is_confirmed: @rng.chance(0.5),
  }
}

// The others seldom have enough unverified months to bring another requirement within reach.
fn Maker.wholly_unverified(edit self, born: time.Date) -> Person {
  kind = Kind.all[@rng.below(Kind.all.size)]
  record = Record { kind, from: born.year_month(), to: none, is_confirmed: false }
  Person { id: "U", born, records: [record] }
}

pub fn cell<T: Shown>(value: T?) -> Text {
  if value is some(shown) { "{shown}" } else { "" }
}

// Returns the cells under counts_toward and share.
pub fn worth_cells(worth: Worth) -> List<Text> {
  if worth.share == 0 {
    return [if worth.qualifies { "eligibility" } else { "neither" }, ""]
  }

  divisor = worth.share.gcd(model.full_share)
  [
    if worth.qualifies { "both" } else { "amount" },
    "{worth.share / divisor}/{model.full_share / divisor}".trim_suffix("/1"),
  ]
}

pub fn Office.files(self) -> Files {
  Files { rules: @rules_file(), members: @members_file(), periods: @periods_file() }
}

fn Office.rules_file(self) -> Text {
  var file = "from,to,min_age,max_age,rule,counts_toward,share,months\n"
  for rule in @rules {
    file.add("{rule.from},{cell(rule.to)},{cell(rule.min_age)},{cell(rule.max_age)},")
    file.add(match rule.says {
      :required(months) => "required,,,{months}\n"
      :compulsory(window) => "compulsory,,,{window}\n"
      :voluntary => "voluntary,,,\n"
      :earns(kind, worth) => "{kind},{worth_cells(worth).join(",")},\n"
    })
  }

  file
}

pub fn name_of(person: Person) -> Text { "Member {person.id}" }

fn Office.members_file(self) -> Text {
  var file = "member,name,born\n"
  for person in @people { file.add("{person.id},{name_of(person)},{person.born}\n") }

  file
}

fn Office.periods_file(self) -> Text {
  var rows = List<Text>()
  for person in @people {
    for record in person.records {
      status = if record.is_confirmed { "confirmed" } else { "unverified" }
      rows.push("{record.kind},{record.from},{cell(record.to)},{status},{person.id}\n")
    }
  }

  // Sorting them mixes different members' rows.
  "kind,from,to,status,member\n{rows.sorted().join("")}"
}
