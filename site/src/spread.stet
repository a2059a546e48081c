// A bar for each table that a warning reaches, which shows its days widening on the way down.
import ../../share/days { Span }
import ../../src/impact { Step }
import ./dates
import ./parts { KindIcon }

pub view Spread(steps: [Step]) {
  reached = days.merged(steps.flat_map(step => step.reached))

  if reached.is_empty() { return }

  whole = Span { first: reached[0].first, last: reached[reached.size - 1].last }

  <div class="spread">
    <div class="axis" aria-hidden="true">
      <small>{dates.describe_day(whole.first)}</small>
      <small>{dates.describe_day(whole.last)}</small>
    </div>
    for step in steps {
      <a class="with-icon" href="/tables/{step.table_id}">
        <KindIcon kind={step.kind}/>{step.name}
      </a>
      <div class="track">
        for span in step.bad key span.first { <Bar span={span} whole={whole} is_bad={true}/> }
        for span in days.without(step.reached, step.bad) key span.first {
          <Bar span={span} whole={whole} is_bad={false}/>
        }
      </div>
      <span class="outcome" class.bad={not step.bad.is_empty()}>
        if step.bad.is_empty() { "Rebuilt" } else { {dates.describe(step.bad)} }
      </span>
    }
  </div>
}

view Bar(span: Span, whole: Span, is_bad: Bool) {
  live percent_per_day = 100.0 / F64(whole.length())

  <span
    class="bar"
    class.bad={is_bad}
    style.left="{F64(span.first - whole.first) * @percent_per_day}%"
    style.width="{F64(span.length()) * @percent_per_day}%"
    data-tip={dates.describe([span])}
  ></span>
}
