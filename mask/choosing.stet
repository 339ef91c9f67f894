// The second stage of `mask`, which chooses the characters and details that each entry shows.

part of partialmask

// A mask and a selection of details for each reading.
data Choices { masks: List<Mask>, selections: List<Selection>, is_optimal: Bool }

// A value that's listed twice has one history and gets one mask, since two masks could together
// show too much.
fn choose(readings: [Reading], policies: Policies, max_steps: Size) -> Choices {
  spec standard = standard_masks(readings, policies)

  claim result.masks.size == readings.size and result.selections.size == readings.size
  claim every at, chosen in result.masks {
    chosen.subject.value == readings[at].value and is_faithful(chosen.subject, readings, policies)
  }

  claim has_one_mask_per_value(result.masks) and are_widened_from(result.masks, standard)
  claim every at, reading in readings {
    details.are_right(
      result.selections[at].shown,
      result.selections[at].withheld,
      reading.details,
      policies.for_details(reading.value.kind),
      standard,
    )
  }

  var masks = standard_masks(readings, policies)
  owners: List<Size> = readings.map(reading => {
    masks.find_where(own => own.subject.value == reading.value) else panic("each value has a mask")
  })

  screened = screen_details(readings, policies, masks)
  (places, is_optimal) = choose_extras(edit masks, owners, screened, max_steps)
  selections = List.filled_by(readings.size, at => screened[at].select(places[at]))
  Choices { masks: owners.map(owner => masks[owner]), selections, is_optimal }
}

// Returns one mask for each different value, with no extra characters.
fn standard_masks(readings: [Reading], policies: Policies) -> List<Mask> {
  claim every standard in result { is_faithful(standard.subject, readings, policies) }

  Set.of(readings.map(reading => reading.value))
    .keys()
    .map(value => Mask.standard(subject_of(value, readings, policies)))
}

fn subject_of(value: Value, readings: [Reading], policies: Policies) -> Subject {
  claim result.value == value and is_faithful(result, readings, policies)

  var history = History {}
  for reading in readings {
    if reading.value == value { history.add_all(reading.history) }
  }

  Subject { value, policy: policies.of_kind(value.kind), history }
}

fn screen_details(readings: [Reading], policies: Policies, standard: [Mask]) -> List<Screened> {
  claim result.size == readings.size
  claim every at, reading in readings {
    result[at].policy == policies.for_details(reading.value.kind)
      and details.are_right(
        result[at].usable,
        result[at].withheld,
        reading.details,
        result[at].policy,
        standard,
      )
  }

  // Gathering the secrets reads every value, so a call with no details doesn't wait for that.
  hidden =
    Secrets.of(if readings.all(reading => reading.details.is_empty()) { [] } else { standard })
  readings.map(reading => {
    details.screen(reading.details, policies.for_details(reading.value.kind), hidden)
  })
}

// Widens the masks. Returns the places of the extra details that each entry shows, and whether
// that's all optimal. Entries with one mask and the same usable details are searched as one.
fn choose_extras(
  edit masks: List<Mask>,
  owners: [Size],
  screened: [Screened],
  max_steps: Size,
) -> (List<List<Int>>, Bool) {
  claim masks.size == old masks.size
  claim every at, widened in masks { widened.is_widened_from((old masks)[at]) }

  own = List.filled_by(owners.size, at => Caption.new(owners[at], screened[at]))
  distinct = Set.of(own).keys()
  var chosen = copy distinct
  is_optimal = search.widen(edit masks, edit chosen, max_steps)
  places = own.map(caption => chosen[distinct.find(caption) else panic("each is in the set")].shown)
  (places, is_optimal)
}

fn Policies.of_kind(self, kind: Kind) -> Policy {
  match kind {
    :card => Policy { head: @card.issuer, tail: @card.account, min_hidden: @card.min_hidden }
    :phone => Policy {
      head: @phone.country_code,
      tail: @phone.number,
      min_hidden: @phone.min_hidden,
    }
    :email => Policy { head: @email.name, tail: @email.domain, min_hidden: @email.min_hidden }
  }
}

fn Policies.for_details(self, kind: Kind) -> details.Policy {
  match kind {
    :card => details.Policy { standard: @card.standard_details, extra: @card.extra_details }
    :phone => details.Policy { standard: @phone.standard_details, extra: @phone.extra_details }
    :email => details.Policy { standard: @email.standard_details, extra: @email.extra_details }
  }
}
