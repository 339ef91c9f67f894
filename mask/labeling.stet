// The last stage of `mask`, which writes the labels and finds the ties that are left.

part of partialmask

fn label_readings(readings: [Reading], policies: Policies, max_steps: Size) -> Masked {
  spec chosen = choose(readings, policies, max_steps).masks
  spec standard = standard_masks(readings, policies)

  claim result.labels.size == readings.size
  claim every at, reading in readings { is_label_of(result.labels[at], reading.layout, chosen[at]) }
  claim every at, reading in readings {
    result.labels[at].unreadable_masks == reading.unreadable_masks
  }

  claim every tie: Tie { result.ties.has(tie) == is_tie(chosen, result.labels, tie) }
  claim every at, reading in readings {
    has_right_details(result.labels[at], reading.value.kind, reading.details, policies, standard)
  }

  Choices { masks, selections, is_optimal } = choose(readings, policies, max_steps)
  labels = List.filled_by(masks.size, at => label(readings[at], masks[at], selections[at]))
  Masked { labels, ties: ties_among(masks, labels), is_optimal }
}

fn label(reading: Reading, chosen: Mask, selection: Selection) -> Label {
  claim is_label_of(result, reading.layout, chosen)
  claim result.unreadable_masks == reading.unreadable_masks

  Label {
    text: reading.layout.fill(chosen.characters()),
    is_overexposed: chosen.subject.is_overexposed(),
    details: selection.shown,
    withheld: selection.withheld,
    unreadable_masks: reading.unreadable_masks,
  }
}

fn ties_among(masks: [Mask], labels: [Label]) -> List<Tie> {
  require labels.size == masks.size

  claim every tie: Tie { result.has(tie) == is_tie(masks, labels, tie) }

  shown = labels.map(label => details.folded(label.details))
  var ties = collisions.among(masks)
  ties.retain(tie => not details.differ(shown[tie.first], shown[tie.second]))
  ties
}
