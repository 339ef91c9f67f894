// A caption is the details beside a mask, as the search sees them.

import ./details { Detail }

// `mask` is the index of the mask that it goes with. Its texts are folded, so entries that count as
// one have equal captions.
pub data Caption { mask: Size, standard: List<Detail> }

pub fn Caption.new(mask: Size, usable: [Detail]) -> Caption {
  Caption { mask, standard: details.folded(usable) }
}

// Whether what two captions of one kind show tells them apart.
pub fn differ(a: Caption, b: Caption) -> Bool { details.differ(a.standard, b.standard) }
