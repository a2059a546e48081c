// Which days of which tables are bad, and how a warning, a withdrawal and a rebuild change that.
import ../share/days { Day, Runs, Span, covers }
import ../share/draws { Draw, feeds }
import ./lineage { Lineage, Link }

// The days of one table that are still bad because of one warning.
pub data Mark { warning: Int, days: List<Span> }

pub type Damage { pub readonly lineage: Lineage, pub readonly marks: List<List<Mark>> }
  claim @marks.size == @lineage.inputs.size
  claim every marks in @marks {
    every mark in marks { mark.days.size > 0 }
  }
  // No day is ever clean while a day that it's built from is bad.
  claim every table in 0..@marks.size {
    every link in @lineage.inputs[table] {
      passes_on(@marks[link.source], link.draw, @marks[table])
    }
  }

pub fn Damage.new(take lineage: Lineage) -> Damage {
  claim identical(result.lineage, old lineage)
  claim every marks in result.marks { marks.is_empty() }

  marks = List.filled(lineage.size(), List<Mark>())
  Damage { lineage, marks }
}

pub fn Damage.bad_days(self, table: Size) -> List<Span> {
  require table < @marks.size
  claim every day: Day { covers(result, day) == is_bad(@marks[table], day) }

  var spans = List<Span>()
  for mark in @marks[table] { spans.extend(mark.days) }
  days.merged(spans)
}

// Returns the days that a rebuild can't clear yet.
pub fn Damage.blocked_days(self, table: Size) -> List<Span> {
  require table < @marks.size
  claim every day: Day { covers(result, day) == @has_bad_input(table, day) }
  claim every day: Day {
    if covers(result, day) { is_bad(@marks[table], day) }
  }

  links = @lineage.inputs[table]
  var spans = List<Span>()
  for at, link in links {
    invariant every day: Day {
      covers(spans, day) == any i in 0..at { @spoils(links[i], day) }
    }

    spoiled = link.draw.widen_all(@bad_days(link.source))
    spans.extend(spoiled)
  }

  prove every link in links {
    every day: Day {
      if @spoils(link, day) { is_bad(@marks[table], day) }
    }
  } by {
    bad_days_pass_on(@marks[link.source], link.draw, @marks[table])
  }

  days.merged(spans)
}

// Marks exactly the days that a new warning reaches, along any path. `warn_again` would give the
// same marks, but a replay does this for every warning, and it's quicker for having one span.
pub fn Damage.warn(edit self, warning: Int, origin: Size, warned: Span) {
  claim identical(@lineage, old @lineage)
  claim every table in 0..@marks.size {
    every day: Day {
      every number: Int {
        is_marked(@marks[table], day, number)
          == (is_marked((old @marks)[table], day, number)
            or (number == warning and @lineage.reaches(origin, warned, table, day)))
      }
    }
  }

  reached = @lineage.reach(origin, warned)
  for table, found in reached {
    if found is some(span) { @marks[table].push(Mark { warning, days: [span] }) }
  }
}

// Marks exactly the days that are reached from any of `starts`, for a warning that may have marks.
pub fn Damage.warn_again(edit self, warning: Int, starts: [List<Span>]) {
  require starts.size == @marks.size
  claim identical(@lineage, old @lineage)
  claim every table in 0..@marks.size {
    every day: Day {
      every number: Int {
        is_marked(@marks[table], day, number)
          == (is_marked((old @marks)[table], day, number)
            or (number == warning and @lineage.reaches_from(starts, table, day)))
      }
    }
  }

  reached = @lineage.reach_from(starts)
  for table, spans in reached {
    if not spans.is_empty() { add_days(edit @marks[table], warning, spans) }
  }
}

// A table has one mark for each of its warnings, in the order that those were posted.
fn add_days(edit marks: List<Mark>, warning: Int, spans: [Span]) {
  proved require spans.size > 0 and every mark in marks { mark.days.size > 0 }
  claim every mark in marks { mark.days.size > 0 }
  claim every day: Day {
    every number: Int {
      is_marked(marks, day, number)
        == (is_marked(old marks, day, number) or (number == warning and covers(spans, day)))
    }
  }

  at = marks.partition_point(mark => mark.warning < warning)
  if at < marks.size and marks[at].warning == warning {
    edit mark = marks[at]
    mark.days.extend(spans)
    mark.days = days.merged(mark.days)
  } else {
    marks.insert(at, Mark { warning, days: spans })
  }
}

// Takes away one warning's marks, and no others.
pub fn Damage.withdraw(edit self, warning: Int) {
  claim identical(@lineage, old @lineage)
  claim every table in 0..@marks.size {
    every day: Day {
      every number: Int {
        is_marked(@marks[table], day, number)
          == (is_marked((old @marks)[table], day, number) and number != warning)
      }
    }
  }

  for edit marks in @marks { marks.retain(mark => mark.warning != warning) }
}

// Clears exactly the rebuilt days whose inputs are all clean, and nothing in any other table.
pub fn Damage.rebuild(edit self, table: Size, rebuilt: [Span]) {
  require table < @marks.size
  claim identical(@lineage, old @lineage)
  claim every other in 0..@marks.size {
    other == table or identical(@marks[other], (old @marks)[other])
  }

  claim every day: Day {
    every number: Int {
      is_marked(@marks[table], day, number)
        == (is_marked((old @marks)[table], day, number)
          and (not covers(rebuilt, day) or (old self).has_bad_input(table, day)))
    }
  }

  var clean: List<Span> = rebuilt
  links = @lineage.inputs[table]
  for at, link in links {
    invariant every day: Day {
      covers(clean, day) == (covers(rebuilt, day) and not any i in 0..at { @spoils(links[i], day) })
    }

    clean = unspoiled(clean, link.draw, @marks[link.source])
  }

  if not clean.is_empty() { unmark(edit @marks[table], clean) }
}

// Returns those of `rebuilt` that aren't built from a marked day of this input.
fn unspoiled(rebuilt: [Span], draw: Draw, input: [Mark]) -> List<Span> {
  claim every day: Day {
    covers(result, day)
      == (covers(rebuilt, day)
        and not any input_day: Day { feeds(draw, input_day, day) and is_bad(input, input_day) })
  }

  whole = days.extent(rebuilt) else return []
  days.without(rebuilt, draw.widen_all(bad_days_near(input, draw.look_back(whole))))
}

// Returns some of the bad days, with all those in `near`. A replay does this for every rebuild, and
// most are for the latest warning, so it starts there and stops once all of `near` is bad.
fn bad_days_near(marks: [Mark], near: Span) -> List<Span> {
  claim every day: Day {
    if covers(result, day) {
      is_bad(marks, day)
    } else {
      not (near.has(day) and is_bad(marks, day))
    }
  }

  var found = List<Span>()
  for mark in reverse marks {
    spec had = found
    for done, span in mark.days {
      invariant every day: Day {
        if covers(found, day) {
          is_bad(marks, day)
        } else {
          not covers(had, day) and not (near.has(day) and covers(mark.days[..done], day))
        }
      }

      if span.has(near.first) and span.has(near.last) { return [span] }
      if span.meets(near) { found.push(span) }
    }
  }

  found
}

pub fn unmark(edit marks: List<Mark>, clean: [Span]) {
  claim every mark in marks { mark.days.size > 0 }
  claim every day: Day {
    every number: Int {
      is_marked(marks, day, number)
        == (is_marked(old marks, day, number) and not covers(clean, day))
    }
  }

  runs = Runs(clean)
  for at in 0..marks.size {
    invariant marks.size == (old marks).size and every i in 0..marks.size {
      marks[i].warning == (old marks)[i].warning and every day: Day {
        covers(marks[i].days, day)
          == (covers((old marks)[i].days, day) and not (i < at and covers(clean, day)))
      }
    }

    edit mark = marks[at]
    if runs.meets(mark.days) { mark.days = runs.cut_from(mark.days) }
  }

  marks.retain(mark => not mark.days.is_empty())
}

// Returns the days that have the same warning in both.
pub fn shared_marks(marks: [Mark], others: [Mark]) -> List<Mark> {
  claim every day: Day {
    every number: Int {
      is_marked(result, day, number)
        == (is_marked(marks, day, number) and is_marked(others, day, number))
    }
  }

  marks.map(mark => Mark { ..mark, days: days.common(mark.days, days_of(others, mark.warning)) })
}

pub fn days_of(marks: [Mark], warning: Int) -> List<Span> {
  claim every day: Day { covers(result, day) == is_marked(marks, day, warning) }

  var spans = List<Span>()
  for mark in marks {
    if mark.warning == warning { spans.extend(mark.days) }
  }

  spans
}

// ## What the claims mean

pub spec fn is_marked(marks: [Mark], day: Day, warning: Int) -> Bool {
  any mark in marks { mark.warning == warning and covers(mark.days, day) }
}

pub spec fn is_bad(marks: [Mark], day: Day) -> Bool {
  any mark in marks { covers(mark.days, day) }
}

pub spec fn Damage.has_bad_input(self, table: Size, day: Day) -> Bool {
  table < @marks.size and any link in @lineage.inputs[table] { @spoils(link, day) }
}

spec fn Damage.spoils(self, link: Link, day: Day) -> Bool {
  link.source < @marks.size and any input_day: Day {
    feeds(link.draw, input_day, day) and is_bad(@marks[link.source], input_day)
  }
}

spec fn passes_on(input: [Mark], draw: Draw, output: [Mark]) -> Bool {
  every input_day: Day {
    every day: Day {
      every warning: Int {
        if is_marked(input, input_day, warning) and feeds(draw, input_day, day) {
          is_marked(output, day, warning)
        }
      }
    }
  }
}

proof fn bad_days_pass_on(input: [Mark], draw: Draw, output: [Mark]) {
  require passes_on(input, draw, output)
  claim every input_day: Day {
    every day: Day {
      if is_bad(input, input_day) and feeds(draw, input_day, day) { is_bad(output, day) }
    }
  }

  prove every input_day: Day {
    every mark in input {
      if covers(mark.days, input_day) { is_marked(input, input_day, mark.warning) }
    }
  }
}
