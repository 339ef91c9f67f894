// The first stage of `mask`, which reads each entry by itself.

part of partialmask

// An entry's value, and what its own earlier masks showed.
data Reading {
  value: Value,
  layout: Layout,
  history: History,
  unreadable_masks: List<Size>,
  details: List<Detail>,
}

fn read_entries(entries: [Entry], home: Home?) -> List<Reading> fails Problem {
  claim succeeds == every entry in entries { is_valid_entry(entry, home) }
  claim if fails problem { is_to_blame(problem, entries, home) }
  claim if succeeds {
    result.size == entries.size
      and every at, entry in entries { is_reading_of(result[at], entry, home) }
  }

  var readings = List<Reading>()
  for index, entry in entries { readings.push(read_entry(entry, index, home)) }
  readings
}

fn read_entry(entry: Entry, index: Size, home: Home?) -> Reading fails Problem {
  claim succeeds == is_valid_entry(entry, home)
  claim if fails problem { is_problem_with(problem, entry, index, home) }
  claim if succeeds { is_reading_of(result, entry, home) }

  spelling = values.parse(entry.kind, entry.value, home) else fail :invalid_value(index)

  var history = History {}
  unreadable_masks = history.add_masks(entry.earlier, spelling.value, home)
  if details.first_repeat(entry.details) is some(at) { fail :repeated_detail(index, at) }
  Reading {
    value: spelling.value,
    layout: spelling.layout,
    history,
    unreadable_masks,
    details: entry.details,
  }
}
