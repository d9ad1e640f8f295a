import ./samples { header }

fn events() -> List<Event> {
  [
    :began(:setup(0)),
    :ended(:setup(0), :exited(0), Map.of_pairs([("DIR", "/tmp/a \"b\"")])),
    :began(:undo(0)),
    :ended(:undo(0), :exited(0), Map()),
  ]
}

fn journal_of(history: [Event]) -> Text {
  header().line() + history.map(event => header().event_line(event)).join("")
}

fn run_after(history: [Event]) -> Run {
  var run = Run.new(samples.plan())
  for event in history { samples.apply(edit run, event) }
  run
}

test "a journal that's cut anywhere gives the records that are whole" {
  journal = journal_of(events())
  for size in header().line().size..=journal.size {
    whole = events()[..journal[..size].count("\n") - 1]
    expect replay(journal[..size])
      == Replayed { header: header(), run: run_after(whole), size: journal_of(whole).size }
  }
}

test "noise and another run's records at the end are left out" (noise: List<u8>) {
  journal = journal_of(events()[..3])
  stale = header("two").event_line(events()[3])
  expect replay(concat([journal, noise, "\n", stale])) == replay(journal)
}

test "a changed byte before the last record is damage" {
  for at in 0..journal_of(events()[..3]).size {
    var journal = journal_of(events()).into_bytes()
    journal[at] ^= 1
    expect replay(journal) fails Damaged { .. }
  }
}

test "a bad record before a release is damage too" {
  start = Header { id: "one", folder: "/work", plan: Plan { steps: [], test: "test" } }
  kept = start.line() + start.event_line(:kept("boot"))
  for at in 0..kept.size {
    var journal = (kept + start.event_line(:released)).into_bytes()
    journal[at] ^= 1
    expect replay(journal) fails Damaged { .. }
  }
}

test "an empty journal, or one that breaks the rules, is damaged" {
  expect replay("") fails Damaged { line_number: 1 }
  expect replay(journal_of(events() + [:began(:undo(0))])) fails Damaged { line_number: 6 }
}

test "any plan and any outcome read back as they were written" (
  start: Header,
  outcome: Outcome,
  values: Values,
) {
  var run = Run.new(start.plan, start.skipped()), journal = start.line()
  first = start.plan.steps.find_where(step => not start.skipped().has(step.name))
  job: Job = if first is some(index) { :setup(index) } else { :test }
  for event in [Event.began(job), :ended(job, outcome, values)] {
    samples.apply(edit run, event)
    journal.add(start.event_line(event))
  }

  expect replay(journal) == Replayed { header: start, run, size: journal.size }
}

test "a whole record that can't be understood is damage, even if it's the last" {
  expect replay(seal("", `{"id":"one"}`)) fails Damaged { line_number: 1 }
  expect replay(journal_of(events()) + seal("one", `{"later":0}`)) fails Damaged { line_number: 6 }
}

test "a journal from before steps could be skipped, or folders told apart, still reads" {
  step = `{"name":"db","setup":"up","undo":"down","needs":[],"prints":["DB"]}`
  start = `{"id":"one","folder":"/work","plan":{"steps":[` + step + `],"test":"t"},"state":"/s"}`
  run = replay(seal("", start) + seal("one", `{"began":{"setup":0}}`)).run
  expect run.is_owed(0) and not run.is_skipped(0)
}

test "each kind of event is written and read as these bytes" {
  (earlier, event, payload): (List<Event>, Event, Str) = each(
    ([], :began(:setup(0)), `{"began":{"setup":0}}`),
    ([:began(:setup(0))], :lost(0, Loss { name: "DIR", cause: :wiped }), `{"lost":[0,"DIR"]}`),
    (
      [:began(:setup(0))],
      :lost(0, Loss { name: "DIR", cause: :contradicted }),
      `{"contradicted":[0,"DIR"]}`,
    ),
    (
      [:began(:setup(0))],
      :ended(:setup(0), :exited(3), Map.of_pairs([("DIR", "a")])),
      `{"ended":[{"setup":0},{"exited":3},{"DIR":"a"}]}`,
    ),
    (copy events()[..2], :waived(0), `{"waived":0}`),
    (all_set_up(), :kept("boot"), `{"kept":"boot"}`),
    (all_set_up() + [:kept("boot")], :released, `"released"`),
  )
  expect header().event_line(event) == seal("one", payload)
  expect replay(journal_of(earlier) + seal("one", payload)).run == run_after(earlier + [event])
}

fn all_set_up() -> List<Event> {
  var history = List<Event>()
  for index in 0..4 {
    history += [:began(:setup(index)), :ended(:setup(index), :exited(0), Map())]
  }

  history
}
