// The checksum by which production.json shows that its order is the one that was approved.
//
// It must never change for an order that's been saved, or that order would open as a draft. It's
// taken of the JSON of an ApprovedOrder, so that has to stay the same to the byte: its fields,
// their names and their order, down through Plan and Scene. A field can be added to one of those
// only if it's optional and none by default, since it's then left out.
import json { Json }
import xxh
import ./plan { Plan }
import ./scene { Scene }

// `is_approved` is always true. It's here because the checksums in saved files cover it.
data ApprovedOrder { is_approved: Bool, filmed: List<Scene>, plan: Plan }
ApprovedOrder is Json

// This goes by the values and not the file's text, so that spacing doesn't count.
pub fn checksum(filmed: List<Scene>, plan: Plan) -> Text {
  xxh.xxh64(json.encode(ApprovedOrder { is_approved: true, filmed, plan })).hex(16)
}
